// The notice that the saved book couldn't be read.
import browser
import icons { Icon }

pub view UnreadBook(text: Str, ...div) {
  <div class="paper" ...>
    <p role="alert">"Your saved book couldn't be read, so this is a new one."</p>
    <button on.click={Files.download(File([text], "visitors-book.txt"))}>
      <Icon name={icons.download}/>"Download the old book"
    </button>
  </div>
}
