pub type Value = Int

pub fn sample() -> Value { 21 }
