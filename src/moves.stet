// What the caller asks for: which bytes belong at which new places.

// The `size` bytes that start at `from` go to `to`. The two ranges may overlap.
pub data Transfer { from: Size, to: Size, size: Size }

// These bytes go to `to`.
pub data Constant { to: Size, bytes: List<u8> }
