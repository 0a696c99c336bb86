// Links that carry a finished dance to a friend, and the page's first move when it's opened by one.
import browser
import router
import widgets/toasts
import ./game
import ./link { Link }
import ./saves

pub action copy_link() {
  skip if running

  page = "{window.location.origin}{window.location.pathname}"
  link = "{page}{Link.to(game.play).query()}"
  if await Clipboard.write(link) {
    toasts.show("Link copied. Whoever opens it can watch your words danced.", kind: :success)
  } else {
    toasts.show("This browser wouldn’t copy the link, which is {link}", kind: :error, duration: 0s)
  }
}

task start {
  dance = router.query("dance") else return saves.resume()
  link = Link {
    dance,
    words: router.query("words") else "",
    taught: router.query("taught") else "",
  }

  if saves.watch(link) {
    // Once the visitor has moved on, a reload shouldn't bring the link's dance back.
    await until not game.is_watching
  } else {
    saves.resume()
    toasts.show(
      "That link doesn’t hold a finished dance. It may have been cut short.",
      kind: :warning,
      duration: 10s,
    )
  }

  router.replace("/")
}
