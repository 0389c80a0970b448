// Stands where a slow test's verdict will be.
pub view Working(what: Str) {
  <span class="row">
    <span class="spinner" aria-hidden="true"></span>"Working on the tests of {what}…"
  </span>
}
