// Which dialog is open. There's one at a time, and any screen can open any of them.
import ../rules/ids { PersonId }
import ../state
import ./person_details { PersonDetails }

pub type Subject = details(PersonId)

var opened: Subject? = none

pub fn open(subject: Subject) { @opened = subject }

pub fn close() { @opened = none }

pub view OpenDialog() {
  subject = @opened else return

  match subject {
    :details(id) => if state.current.people.has(id) { <PersonDetails key={id} id={id}/> }
  }
}
