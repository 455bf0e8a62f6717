import ../rules/timetable { clock_time }
import ../shift

pub view Radio() {
  <section>
    <h2 class="caption" id="news-heading">"Around the ground"</h2>
    <div class="news" role="log" aria-labelledby="news-heading" tabindex="0">
      for item in shift.news key "{item.minute} {item.text}" {
        <p class.tip={item.is_tip}><time>{clock_time(item.minute)}</time>" {item.text}"</p>
      }
    </div>
  </section>
}
