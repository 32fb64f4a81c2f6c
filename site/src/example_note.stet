// A dialog covers the page's own notice, so each form says when it would only change the example.
import messages { translate }
import ./lab

pub view ExampleNote() {
  if lab.is_example {
    <p class="alert">{translate("This goes in the example, and won't be saved.")}</p>
  }
}
