// How long a date would make your own day, and your consent to that.
import icons { Icon }
import ../../share/durations
import ../../share/rest { DayLength }
import ../../share/spans { Span }
import ../../src/consent { OwnDay }
import ./wording

// It draws nothing unless `own_days` has this date.
pub view ConsentNotice(own_days: [OwnDay], id: Text, span: Span) {
  live name = wording.day_and_times(span)

  if own_days.first_where(it => it.date_id == id) is some(own) {
    <div class="alert notice consent" class.warning={needs_consent(own)}>
      <p><Icon name={icons.bed}/>{explanation(own)}</p>
      <div class="row">
        if own.day is some(day) and needs_consent(own) {
          <button
            class="small"
            aria-label="Consent to a day of {length(day)} for {@name}"
            on.click={await Server.consent.give(id, day)}
          >
            "Consent to a day of {length(day)}"
          </button>
        }
        if own.consented is not none {
          <button
            class="small"
            aria-label="Withdraw consent for {@name}"
            on.click={await Server.consent.withdraw(id)}
          >
            "Withdraw consent"
          </button>
        }
      </div>
    </div>
  }
}

fn needs_consent(own: OwnDay) -> Bool {
  own.day is some(day) and not (own.consented is some(agreed) and day <= agreed)
}

fn explanation(own: OwnDay) -> Text {
  var sentences = List<Text>()
  if own.day is some(day) {
    sentences.push("Attending makes your day {length(day)}, which leaves you short of rest.")
  }

  sentences.push(match own.consented {
    none => "Your consent is needed to seat you."
    some(agreed) if needs_consent(own) => "Your consent to {length(agreed)} doesn't cover that."
    some(agreed) => "You've consented to a day of {length(agreed)}."
  })

  sentences.join(" ")
}

fn length(day: DayLength) -> Text {
  if day == rest.over_48_hours { "over 48 hours" } else { durations.text(day) }
}
