// The top of the desk, where each year's news and letter are left.
import ../game
import ../rules/post

pub view PostCard() {
  live headlines = post.headlines(game.current).join(" ")

  <section class="post" aria-label="The post" aria-live="polite">
    if not @headlines.is_empty() { <p class="news">{@headlines}</p> }
    if post.letter(game.current) is some(letter) {
      <p class="letter"><q>{letter.words}</q>" "<cite>"— {letter.from}"</cite></p>
    } else if game.current.years.is_empty() {
      <p>
        "Spend it, set a fee, and watch the week change. When you like the outlook, "
        <strong>"close the year"</strong>"."
      </p>
    }
  </section>
}
