// Reads what a lookup returned.

import saturation { Answer }

pub fn value_of(answer: Answer) -> F32 { answer.value() else panic("expected a value: {answer}") }

pub fn is_about(answer: Answer, expected: F32) -> Bool {
  answer is :in_range(value) and (value - expected).abs() <= 0.001
}
