// The characters of the map format.

pub const air: u8 = '.'
pub const wall: u8 = '#'
pub const platform: u8 = '='
pub const gem: u8 = '*'
pub const start: u8 = 'S'
pub const exit: u8 = 'E'
pub const first_key: u8 = 'a'
pub const first_door: u8 = 'A'
pub const comment: u8 = ';'
