// The scale from 1 to 9.
import editing { Draft }
import ../../share/consensus { Rating, all_ratings, side_of }

pub view ScaleField(edit rating: Draft<Rating>) {
  <fieldset class="scale">
    <legend>"How far do you agree?"</legend>
    <div class="nine">
      for choice in all_ratings {
        <label class="{side_of(choice).name}">
          <input
            type="radio"
            name="rating"
            value="{choice}"
            aria-label="Rate {choice}"
            checked={edit @rating}
            required
          />
          "{choice}"
        </label>
      }
    </div>
    <div class="thirds"><span>"Disagree"</span><span>"Unsure"</span><span>"Agree"</span></div>
  </fieldset>
}

// A rating in a circle of its side's color, or an empty circle.
pub view Score(rating: Rating?) {
  if rating is some(given) {
    <span class="score {side_of(given).name}" role="img" aria-label="Rated {given}">"{given}"</span>
  } else {
    <span class="score unrated" role="img" aria-label="Not rated"></span>
  }
}
