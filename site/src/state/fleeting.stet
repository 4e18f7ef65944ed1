// Holds what a field knows of an entry that the project doesn't have, such as that it was refused.
// That's forgotten whenever `subject` changes, since it would then be about something else.
pub helper fleeting<T: Copy + Owned, Subject: Copy + Equal + Owned>(subject: Subject) {
  pub var value: T? = none

  task forget {
    restart on subject

    @value = none
  }

  pub fn set(value: T?) { @value = value }
}
