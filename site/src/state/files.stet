// What leaves the page as a file.
import ../rules/guide
import ./studio

pub fn download_guide() {
  text = guide.write(studio.piece).plain_text()
  Files.download(Files.from_bytes("{studio.piece.title} - listening guide.txt", "text/plain", text.bytes))
}
