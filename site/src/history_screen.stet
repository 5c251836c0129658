// Who did what, newest first.
import widgets/relative_time { RelativeTime }
import ../../src/history { Topic }
import ./layout { Shell }
import ./person { Face }

view HistoryScreen(before: Text? = none) at "/history" in Shell {
  live page = await Server.history.newest(before)

  <title>"History · On-Call Favors"</title>
  <hgroup>
    <h1>"History"</h1>
    <p>"Every order, day off, cover, disabling and enabling, newest first. Nobody can edit it."</p>
  </hgroup>
  if @page.happenings.is_empty() { <p class="empty">"Nothing has happened yet."</p> }
  <ul class="list">
    for happening in @page.happenings {
      <li>
        <Face person={happening.actor}/>
        <div class="sentence">{happening.sentence}</div>
        <span class="wide-only"><TopicBadge topic={happening.topic}/></span>
        <RelativeTime at={happening.at} is_past={true} class="muted when"/>
      </li>
    }
  </ul>
  <nav class="row" aria-label="Pages">
    if before is not none { <a href="/history">"Newest"</a> }
    if @page.older is some(cursor) { <a href="/history?before={cursor}" class="end">"Older"</a> }
  </nav>
}

view TopicBadge(topic: Topic) {
  match topic {
    :rotation => <span class="badge primary">"Rotation"</span>
    :time_off => <span class="badge">"Time off"</span>
    :ask => <span class="badge warning">"Ask"</span>
    :cover => <span class="badge success">"Cover"</span>
    :canceled_cover => <span class="badge danger">"Cover canceled"</span>
    :people => <span class="badge">"People"</span>
  }
}
