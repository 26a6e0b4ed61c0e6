// The list of architects.
import ../../src/architects
import ./layout { Shell }
import ./parts { Field }

view ArchitectsScreen() at "/" in Shell {
  live all = await Server.architects.list()

  <h1>"Architects"</h1>
  <ul class="list">
    for architect in @all { <li>{architect.practice.name}</li> }
  </ul>
  <form
    on.submit={
      _ = await Server.architects.add(form)
      form.reset()
    }
  >
    <Field label="Practice" name="name" required/>
    <button class="primary">"Add architect"</button>
  </form>
}
