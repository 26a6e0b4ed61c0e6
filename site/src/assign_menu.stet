// The menu from which a partner gives a lead to someone.
import calls
import icons { Icon }
import locale
import widgets/menus
import ../../src/book { Summary }
import ../../src/leads
import ../../src/people { Person }

pub view AssignMenu(project: Summary) {
  live everyone = Server.people.list()
  live decision = calls.deciding_on(project.lead)

  <menus.Menu
    class="small assign"
    class.wanted={project.consultant is none}
    aria-label="Assign {project.name}"
  >
    view label() {
      <span>{project.consultant else "Assign"}</span>
      <Icon name={icons.chevron_down}/>
    }
    for person in available(@everyone else []) {
      <menus.RadioItem
        checked={project.lead.assignee_id == person.id}
        on.click={await Server.leads.assign(project.id, @decision.seen, person.id)}
      >
        {person.name}
      </menus.RadioItem>
    }
    if project.consultant is not none {
      <menus.MenuItem on.click={await Server.leads.assign(project.id, @decision.seen, none)}>
        "Take it back"
      </menus.MenuItem>
    }
  </menus.Menu>
}

fn available(everyone: [Person]) -> List<Person> {
  var here = everyone.filter(person => not person.is_disabled)
  locale.sort_by(edit here, person => person.name)
  here
}
