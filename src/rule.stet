// What the administrator may ask for a branch.

pub type Minutes = Int where 1 <= it <= 24 * 60

// Reads a time such as 90m or 2h.
pub fn minutes_in(time: Str) -> Minutes? {
  if time.strip_suffix("h") is some(digits) {
    hours = try digits.parse_digits(10)
    return Minutes.of(try hours.checked_mul(60))
  }

  digits = try time.strip_suffix("m")
  Minutes.of(try digits.parse_digits(10))
}

pub type Rule =
  | watch
  | within(Minutes)  // watched, or rescanned at least this often
  | background       // rescanned daily, and left out of the expected delay
  | auto             // whatever the survey decides

pub table word_for(rule: Rule) -> Str {
  :watch      => "watch"
  :within(_)  => "within"
  :background => "background"
  :auto       => "auto"
}

// Whether a branch's treatment is still the survey's to choose, so that it may be divided.
pub fn Rule.leaves_choice(self) -> Bool { self is :within(_) | :auto }

// Whether a rule promises that a change is noticed in a certain time.
pub fn Rule.is_urgent(self) -> Bool { self is :watch | :within(_) }
