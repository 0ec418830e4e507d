// The user's combining function.

pub type Operation<T: Owned + Copy> { combine: fn(T, T) -> T }

pub fn Operation.new(take combine: fn(T, T) -> T) -> Operation<T> { Operation { combine } }

// The field is private, so every combining call goes through here, where it can be counted.
pub fn Operation.apply(self, left: T, right: T) -> T { @combine(left, right) }
