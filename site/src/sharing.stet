// A link that holds the whole recipe, after its "#", so that no server ever sees it.
import browser
import codec
import icons { Icon }
import json
import router
import widgets/toasts
import ./plant
import ./rules/recipe { Recipe }
import ./study

const prefix = "batch="

fn fragment_for(recipe: Recipe) -> Text { "{prefix}{codec.base64_url(json.encode(recipe))}" }

fn read_recipe(encoded: Str) -> Recipe? {
  json.try_decode<Recipe>(try (try codec.from_base64(encoded)).utf8())
}

task watch_address {
  restart on router.fragment()

  if router.fragment().strip_prefix(prefix) is some(encoded) { open_link(encoded) }
}

fn open_link(encoded: Text) {
  // The link leaves the address, or a reload would open it again over later changes.
  router.replace("#")
  shared = read_recipe(encoded) else {
    toasts.show("That link is damaged, so nothing was opened.", kind: :error)
    return
  }

  plant.open(shared, "Open the batch in this link?")
}

action copy_link() {
  skip if running

  here = window.location.href
  if await Clipboard.write("{here.cut('#').0}#{fragment_for(study.recipe)}") {
    toasts.show("A link to this batch has been copied.", kind: :success)
  } else {
    toasts.show("This browser wouldn't copy the link.", kind: :error)
  }
}

pub view ShareButton() {
  <button on.click={copy_link()}><Icon name={icons.link}/>"Copy link"</button>
}
