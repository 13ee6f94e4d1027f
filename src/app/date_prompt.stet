// Asking for a date, and acting on it.
part of app

// A challenge offers a deadline this many days from today.
const usual_days_to_sign = 3

pub type DatePurpose = go_to | deadline(EventId) | cutoff

pub data DatePrompt { purpose: DatePurpose, typed: Text = "" }

pub fn App.ask_where_to_go(edit self) { @dialog = :date_prompt(DatePrompt { purpose: :go_to }) }

pub fn App.ask_for_deadline(edit self, event: EventId, today: Day) {
  offered = Day(today + usual_days_to_sign)
  _ = @preview([:challenge(event, offered)]) catch refused { return @complain(refused.message) }
  @offer_date(:deadline(event), offered)
}

pub fn App.ask_for_cutoff(edit self, today: Day) { @offer_date(:cutoff, today) }

fn App.offer_date(edit self, purpose: DatePurpose, day: Day) {
  @dialog = :date_prompt(DatePrompt { purpose, typed: "{time.Date.from_day_number(day)}" })
}

// The prompt stays open if its date is refused.
pub fn App.submit_date(edit self, prompt: DatePrompt, today: Day) {
  claim identical(@book, old @book)
  claim if prompt.purpose is :cutoff {
    identical(@dialog, old @dialog)
      or (@dialog is some(:question(question))
        and question.changes is [:clear(cutoff)]
        and cutoff <= today
        and any section in question.touched {
          names_all_cleared(section.lines, @book.value, cutoff)
        })
  }

  date = time.Date.parse(prompt.typed.trim()) else return @complain("Write the date as YYYY-MM-DD.")
  day = date.day_number()
  match prompt.purpose {
    :go_to => {
      @cursor.move_days(@book.value, day - @cursor.day)
      @dialog = none
    }
    :deadline(event) => @ask_to_challenge(event, day, today)
    :cutoff => @ask_to_clear(day, today)
  }
}
