// The most things that one letter may cover.
pub const most_things = 500
