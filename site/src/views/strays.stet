// Points out the entries and choices that have lost their singer or their date.
import ../desk
import ../strays { describe_strays }

pub view Strays() {
  strays = describe_strays(desk.register, desk.sources.book)

  if not strays.is_empty() {
    <div class="alert warning" id="strays">
      <div>
        for stray in strays { <p>{stray}</p> }
        <small>"They’re kept, and count again if the name or date comes back."</small>
      </div>
    </div>
  }
}
