// Iris, saying something.
import ../art/figures { Iris }

pub view Remark(words: Str) {
  <div class="remark">
    <svg viewBox="-23 -67 46 46" role="img" aria-label="Iris says"><Iris/></svg>
    <p role="status">{words}</p>
  </div>
}
