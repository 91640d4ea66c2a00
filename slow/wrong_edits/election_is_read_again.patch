The start reads election.json again, once the election has been made from it.

--- a/src/folder.stet
+++ b/src/folder.stet
@@ -65,2 +65,6 @@
   Election.parse(files.election_bytes) returns parsed and parsed == desk.board.election
+}
+
+pub fn Folder.read_election(edit self) {
+  @election_bytes = io.read(election_path(@path)) catch _ { return }
 }
--- a/src/main.stet
+++ b/src/main.stet
@@ -46,4 +46,6 @@
 fn run(path: Path) -> ui.Ending {
-  files = Folder.open(path)
-  watch(files, files.load())
+  var files = Folder.open(path)
+  first = files.load()
+  files.read_election()
+  watch(files, first)
 }
