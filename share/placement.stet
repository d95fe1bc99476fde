// What a broker is placing, as both the server and the page know it.
import ./money { Currency }

// A form shows the message that follows each `where`.
pub type PropertyName = Text
  where not it.is_blank() and it.char_count() <= 120, "Enter a name of up to 120 characters."

pub type Description = Text
  where it.char_count() <= 4_000, "Keep the description to 4,000 characters."

// What is being insured.
pub data Risk { property: PropertyName, description: Description, currency: Currency }

pub type Stage = draft | open(deadline: Moment) | closed(at: Moment) | canceled(at: Moment)

// A stage without its time, to sort and filter by.
pub type Status = draft | open | closed | canceled

pub table Stage.status(self) -> Status {
  :draft       => :draft
  :open(_)     => :open
  :closed(_)   => :closed
  :canceled(_) => :canceled
}

// When it closes or closed.
pub table Stage.closing(self) -> Moment? {
  :draft          => none
  :open(deadline) => deadline
  :closed(at)     => at
  :canceled(_)    => none
}

// This goes by the clock, so a quote is refused at the deadline even if closing runs late.
pub fn Stage.is_taking_quotes(self, now: Moment) -> Bool {
  self is :open(deadline) and now < deadline
}

// The stage of a placement whose rounds are at these. Canceling one leaves it as it was.
pub fn overall_stage(stages: [Stage]) -> Stage {
  stages.last_where(stage => stage is not :canceled(_)) else (stages.last() else :draft)
}
