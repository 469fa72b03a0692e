// The cook's history of who came and what they did.
import locale
import ../../src/history { Event }
import ./layout { Shell }

view HistoryScreen(before: Text? = none) at "/history" in Shell {
  live page = await Server.history.page(before)

  <title>"History"</title>
  <hgroup>
    <h1>"History"</h1>
    <p>"Who came and what they did, newest first. Only you can see this."</p>
  </hgroup>
  if @page.events.is_empty() { <p class="empty">"Nothing has happened yet."</p> }
  <EventList events={@page.events}/>
  <div class="row">
    if before is not none { <a href="/history">"Newest"</a> }
    if @page.next is some(next) { <a href="/history?before={next}" class="end">"Older"</a> }
  </div>
}

pub view EventList(events: [Event]) {
  <ol class="list events">
    for happening in events {
      <li><div>{happening.sentence} " " <small>{locale.date_time(happening.at)}</small></div></li>
    }
  </ol>
}
