// Why a form wasn't accepted, if it wasn't.
pub view Problem(text: Text?) {
  if text is some(reason) { <p class="alert danger" role="alert">{reason}</p> }
}
