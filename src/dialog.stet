// The dialog that asks for a date or a time, and what it makes of the answer.
import ./clock
import ./days { Day }
import ./sheet { Action, Wish }

pub type Question = date | time(Wish)

pub data Dialog { question: Question, typed: Text = "" }

pub table title(question: Question) -> Str {
  :date             => "Go to a date"
  :time(:leave_at)  => "Leave at"
  :time(:arrive_by) => "Arrive by"
}

pub table placeholder(question: Question) -> Str {
  :date    => "24.12. or 24.12.2027, or nothing for today"
  :time(_) => "7:30, 07.30 or 0:30+1"
}

pub table if_unreadable(question: Question) -> Str {
  :date    => "That isn't a date."
  :time(_) => "That isn't a time."
}

// What has been typed, written out in full, and what Enter does with it.
pub data Answer { text: Text, action: Action }

pub fn Dialog.answer(self, today: Day) -> Answer? {
  match @question {
    :date => {
      day = try days.parse_typed(@typed, today)
      Answer { text: days.full_text(day), action: :pick_day(day) }
    }
    :time(wish) => {
      time = try clock.parse_typed(@typed)
      Answer { text: clock.text(time), action: :pick_time(wish, time) }
    }
  }
}
