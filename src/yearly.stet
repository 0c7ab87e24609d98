// How many days a yearly holiday can take to return. These are how far apart two Easters can be,
// and the lunar and fixed holidays stay within that.

pub const shortest_year = 7 * 50
pub const longest_year = 7 * 55
