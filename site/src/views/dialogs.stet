// Which dialog is open. There's one at a time, and any screen can open any of them.
import ../editors/laptops { LaptopForm }
import ../editors/models { ModelForm }
import ../editors/people { PersonForm }
import ../editors/roles { RoleForm }
import ../editors/technicians { TechnicianForm }
import ../files/import_form { ImportForm }
import ../rules/fleet { Fleet }
import ../rules/ids { LaptopId, ModelId, PersonId, RoleId }
import ../rules/refusals { Refusal }
import ../state/saving
import ../state/stored
import ./person_details { PersonDetails }

// A form with no id adds a record.
pub type Subject =
  | details(PersonId)
  | person(PersonId?)
  | laptop(LaptopId?)
  | role(RoleId?)
  | model(ModelId?)
  | technician(name: Text?)
  | import_rows

var opened: Subject? = none

pub fn open(subject: Subject) { @opened = subject }

pub fn close() { @opened = none }

// Makes the change that a dialog was for. If that's refused, the dialog stays open.
pub fn finish(make_change: fn(edit Fleet) fails Refusal) {
  saving.edit_fleet(make_change)
  close()
}

pub view OpenDialog() {
  subject = @opened else return

  match subject {
    :details(id) => if stored.fleet.people.has(id) { <PersonDetails key={id} id={id}/> }
    :person(id) => <PersonForm id={id}/>
    :laptop(id) => <LaptopForm id={id}/>
    :role(id) => <RoleForm id={id}/>
    :model(id) => <ModelForm id={id}/>
    :technician(name) => <TechnicianForm name={name}/>
    :import_rows => <ImportForm/>
  }
}
