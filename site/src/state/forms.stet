// Which form is open, and what's wrong with it.
import ../rules/atlas { Atlas, BirthId }
import ../rules/refusal { Refusal }
import ./document

// A form that holds no id adds something new.
pub type Form = birth(BirthId?)

pub var current: Form? = none
pub var problem: Text? = none

pub fn open(form: Form) {
  @current = form
  @problem = none
}

pub fn close() { @current = none }

// Makes the form's change and closes it, or leaves it open to say why not.
pub fn submit(make_change: fn(edit Atlas) fails Refusal) {
  document.change(it => make_change(edit it)) catch refusal {
    @problem = refusal.message()
    return
  }

  close()
}
