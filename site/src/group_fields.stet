// The part of a study's plan in which the lead names its groups.
import editing { Draft }
import icons { Icon }
import locale
import ../../share/consensus { Criteria, Group, max_groups }

pub view GroupFields(edit criteria: Draft<Criteria>) {
  <fieldset class="stack group-fields">
    <legend>"Groups (optional)"</legend>
    for i, group in @criteria.groups {
      <div class="row">
        <div>
          <input aria-label="Group {i + 1}" value={edit @criteria.groups[i].name} required/>
        </div>
        <button
          type="button"
          class="ghost"
          aria-label="Remove group {i + 1}"
          on.click={_ = @criteria.groups.remove(i)}
        >
          "Remove"
        </button>
      </div>
    }
    <div>
      <button
        type="button"
        disabled={@criteria.groups.size >= max_groups}
        on.click={@criteria.groups.add().id.set(Random.below(1 << 50))}
      >
        <Icon name={icons.plus}/>"Add a group"
      </button>
    </div>
    <p class="muted">
      "Name two to six groups, such as clinicians and patients, if each has to agree by itself. The fewest ratings then applies to each group, and must be at least 3. Removing a group leaves its people with none. Groups are fixed once the first round opens."
    </p>
  </fieldset>
}

pub view FixedGroups(edit criteria: Draft<Criteria>, saved: List<Group>) {
  if not saved.is_empty() {
    <p class="fixed-groups">
      "The groups are {locale.list(saved.map(group => group.name))}. They were fixed when round 1 opened."
    </p>
  }

  // What was typed before they became fixed is still in the form, and would have every save
  // refused.
  if @criteria.groups.value() != saved {
    <div class="alert warning unsaved-groups">
      <div class="stack">
        <strong>"Your change to the groups can't be saved, since round 1 has opened."</strong>
        <div>
          <button type="button" on.click={@criteria.groups.set(saved)}>
            "Discard the change to the groups"
          </button>
        </div>
      </div>
    </div>
  }
}
