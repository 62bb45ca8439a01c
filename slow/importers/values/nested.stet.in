// A function with a stored argument, deep inside a shared value.
pub type Formula = number(F64) | rule(fn(F64) -> F64) | group(List<Formula>)
pub type Value = Frozen<Formula>

fn scale(x: F64, factor: F64) -> F64 { x * factor }

pub fn sample() -> Value { Frozen.of(Formula.group([:number(21.0), :rule(scale(_, 2.0))])) }
