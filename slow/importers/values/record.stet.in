pub data Value { f: fn(Int) -> Int }

fn double(n: Int) -> Int { n * 2 }

pub fn sample() -> Value { Value { f: double } }
