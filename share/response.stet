// What a panelist sends about a statement, and is shown again.
import ./consensus { Rating }

pub type Choice = rate(Rating) | abstain

// As text, so that one group of radio buttons can hold it.
pub Choice is Shown, FromText {
  fn text(self) -> Text {
    if self is :rate(rating) { "{rating}" } else { "abstain" }
  }

  fn read(text: Str) -> Choice? {
    if text == "abstain" { return :abstain }
    :rate(try Rating.of(try text.to_int()))
  }
}

// The form keeps a reason that was typed before abstaining. Saving drops it.
pub data Response { choice: Choice, reason: Text }

pub const abstention = Response { choice: :abstain, reason: "" }

pub fn rated(rating: Rating, reason: Str) -> Response { Response { choice: :rate(rating), reason } }

pub fn Response.rating(self) -> Rating? {
  if @choice is :rate(rating) { rating } else { none }
}
