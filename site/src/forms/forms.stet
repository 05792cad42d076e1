// Which form is open, and the frame that they share.
import widgets/dialog
import ./work_form { WorkForm }

pub type Form = new_work | work(number: Int)

var current: Form? = none

pub fn open(form: Form) { @current = form }

pub fn close() { @current = none }

pub view OpenForm() {
  form = @current else return

  match form {
    :new_work => <WorkForm number={none}/>
    :work(number) => <WorkForm number={number}/>
  }
}

// A stray click outside doesn't close it, since that would lose what was typed.
pub view Frame(title: Str, problem: Str, on.save, children: view()) {
  <dialog.AlertDialog aria-label={title} on.close={close()}>
    <form on.submit={on.save()}>
      <h2>{title}</h2>
      children()
      if not problem.is_empty() { <p class="alert danger" role="alert">{problem}</p> }
      <footer>
        <button type="button" on.click={close()}>"Cancel"</button>
        <button class="primary">"Save"</button>
      </footer>
    </form>
  </dialog.AlertDialog>
}
