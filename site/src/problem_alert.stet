// Says why something wasn't done, if there's anything to say.
pub view ProblemAlert(problem: Text?) {
  if problem is some(reason) { <p class="alert danger" role="alert">{reason}</p> }
}
