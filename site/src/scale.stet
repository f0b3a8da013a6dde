// The scale from 1 to 9, and the choice to abstain.
import editing { Draft }
import ../../share/consensus { all_ratings, side_of }
import ../../share/response { Choice }

pub const abstention_label = "Outside my expertise"

pub view ScaleField(edit choice: Draft<Choice>) {
  <fieldset class="scale">
    <legend>"How far do you agree?"</legend>
    <div class="nine">
      for rating in all_ratings {
        <label class="{side_of(rating).name}">
          <input
            type="radio"
            name="rating"
            value="{rating}"
            aria-label="Rate {rating}"
            checked={edit @choice}
            required
          />
          "{rating}"
        </label>
      }
    </div>
    <div class="thirds"><span>"Disagree"</span><span>"Unsure"</span><span>"Agree"</span></div>
    <label class="abstain">
      <input type="radio" name="rating" value="{Choice.abstain}" checked={edit @choice} required/>
      {abstention_label}
    </label>
  </fieldset>
}

// A rating in a circle of its side's color, a dash for an abstention, or an empty circle.
pub view Score(choice: Choice?) {
  match choice {
    some(:rate(given)) => <span
      class="score {side_of(given).name}"
      role="img"
      aria-label="Rated {given}"
    >
      "{given}"
    </span>
    some(:abstain) => <span
      class="score abstained"
      role="img"
      aria-label="Abstained"
      title={abstention_label}
    >
      "–"
    </span>
    none => <span class="score unrated" role="img" aria-label="Not rated"></span>
  }
}
