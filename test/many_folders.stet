// Wants and drops each of 400,000 folders in one request to the built server. There are only 10,000
// articles, so it fails unless a caller is allowed memory for each folder.
import ./support/built { revision_of, with_server, write_article }

const article_count = 10_000
const depth = 40

fn main() {
  var request = "", expected = ""
  for i in 0..article_count {
    folders = List.filled_by(depth, level => "f{i}/{"d/".repeat(level)}")
    name = "{folders[depth - 1]}a"
    write_article("lore", name, "")

    expected.add("article {name} {revision_of("")} 0\nready 1\n")
    for folder in folders {
      request.add("want {folder}\ndrop {folder}\n")
      expected.add("finished {folder}\n")
    }
  }

  with_server("lore", server => server.check_reply("{request}refresh\n", "{expected}end\n"))
}
