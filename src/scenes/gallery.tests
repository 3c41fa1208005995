// The gallery's order, when dyers act at once or something fails.
import tasks
import server/scenarios { start, wait }
import ../main { crash, join, play, reply_to, send, with_server }
import ../playing { captions_in }

with scenarios

test "banners that are finished by pasted lines keep their order, even after a crash" {
  with_server(() => {
    come_back = join("ann")
    titles = ["a", "b", "c", "d", "e", "f", "g"]
    for title in titles { play("ann", ["new {title}", "dip 1", "hang"]) }
    play("ann", ["new x", "dip 1", "hang"])
    wait(30s)
    play("ann", [titles.reversed().map(title => "use {title}\nfinish").join("\n")])
    shown = reply_to("ann", "gallery")
    expect captions_in(shown) == "ann's a ann's b ann's c ann's d ann's e ann's f"

    crash()
    scenarios.move_clock(each(0s, -1h))
    start([])
    play("later", [come_back])
    expect reply_to("later", "gallery") == shown
    play("later", ["use x", "finish"])
    expect captions_in(reply_to("later", "gallery"))
      == "ann's x ann's a ann's b ann's c ann's d ann's e"
  })
}

test "when dyers finish at once, the gallery agrees with the news on who was last" {
  with_server(() => {
    for i in 0..3 { play("dyer-{i}", ["join dyer-{i}\nnew x\ndip 1\nhang"]) }
    wait(30s)
    _ = join("watcher")
    _ = simulate(only: [], () => tasks.map_index(3, i => send("dyer-{i}", "finish")))
    news = send("watcher", "").lines()
    finished = news.map(line => "{line.trim_prefix("* ").cut(' ').0}'s x")
    expect finished.size == 3
    expect captions_in(send("watcher", "gallery")) == finished.reversed().join(" ")
  })
}
