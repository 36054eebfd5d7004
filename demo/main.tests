import system { FakeDisk }
import server/scenarios { CommandResult, run_command }

test "it describes a file by its type and its evidence" {
  graph = filetypes.build(signatures(), max_bytes: 4096)
  expect describe(graph.identify("<HtMl>")) == "text/html (0=3c 1=48 2=74 3=4d 4=6c)"
  expect describe(graph.identify("RIFF....WAV")) == "unknown"
  expect graph.type_of("RIFF....WAVE") == "audio/wav"
}

test "it finds PDF and SVG anywhere in their ranges, but not inside another format" {
  graph = filetypes.build(signatures(), max_bytes: 4096)
  expect describe(graph.identify("<?xml?><svg>")) == "image/svg+xml (7=3c 8=73 9=76 10=67)"
  for (mark, last, type_name) in [
    ("%PDF-", 1024, "application/pdf"),
    ("<svg", 256, "image/svg+xml"),
  ] {
    expect graph.type_of(mark) == type_name and graph.type_of(" ".repeat(last) + mark) == type_name
    expect graph.type_of(" ".repeat(last + 1) + mark) is none
  }

  expect graph.type_of("<html><svg>") == "text/html"
  expect graph.type_of(concat(["PK", [3, 4], "%PDF-"])) == "application/zip"
}

test "it reads just the start of a large file, which is enough for the furthest format"
    with Fs, Disk, FileInfo, FileControl = FakeDisk.new() {
  graph = filetypes.build(signatures(), max_bytes: 4096)
  Fs.write_file("disc.iso", " ".repeat(32_769) + "CD001" + " ".repeat(100_000))
  start = read_start("disc.iso", graph.reach())
  expect start.size == 32_774
  expect graph.type_of(start) == "application/x-iso9660-image"
}

test "it reads all of a short file, and adds nothing to it"
    with Fs, Disk, FileInfo, FileControl = FakeDisk.new() {
  contents = each("", "GIF8")
  Fs.write_file("short", contents)
  expect read_start("short", 32_774) == contents.bytes
}

const pdf_line = "a.pdf: application/pdf (0=25 1=50 2=44 3=46 4=2d)\n"
const gif_line = "b.gif: image/gif (0=47 1=49 2=46 3=38)\n"

fn with_samples(scene: fn()) {
  files: List<(Str, [u8])> = [("a.pdf", "%PDF-1.7"), ("b.gif", "GIF89a"), ("folder/inner", "")]
  scenarios.run(main, autostart: false, files: files, scene)
}

test "it reports a path that it can't read, and goes on with the rest" with scenarios {
  with_samples(() => {
    expect run_command("a.pdf b.gif") == CommandResult { stdout: pdf_line + gif_line }
    expect run_command("a.pdf folder missing b.gif") == CommandResult {
      exit_code: 1,
      stdout: pdf_line + gif_line,
      stderr: "error: \"folder\": it's a folder\nerror: \"missing\": no such file or folder\n",
    }
  })
}

test "without paths it prints its usage, and an empty file is unknown" with scenarios {
  files: List<(Str, [u8])> = [("empty", "")]
  scenarios.run(main, autostart: false, files: files, () => {
    expect run_command("") == CommandResult { exit_code: 2, stderr: "usage: demo FILE...\n" }
    expect run_command("empty") == CommandResult { stdout: "empty: unknown\n" }
  })
}

table Given     | path: Str {
  pdf           | "a.pdf"
  gif           | "b.gif"
  empty         | "folder/inner"
  folder        | "folder"
  missing       | "missing"
  inside_a_file | "a.pdf/x"
}

test "any paths give what each would by itself, in order" (givens: List<Given>) with scenarios {
  with_samples(() => {
    paths = givens.first_items(6).map(given => given.path) + ["b.gif"]
    var expected = CommandResult {}
    for path in paths {
      alone = run_command(path)
      expected.exit_code = max(expected.exit_code, alone.exit_code)
      expected.stdout += alone.stdout
      expected.stderr += alone.stderr
    }

    expect run_command(paths.join(" ")) == expected
  })
}
