The start reads election.json again, once the election has been made from it.

--- a/src/folder.stet
+++ b/src/folder.stet
@@ -60,2 +60,6 @@
   not named.is_same_file(own)
+}
+
+pub fn Folder.read_election(edit self) {
+  @election_bytes = io.read(election_path(@path)) catch _ { return }
 }
--- a/src/main.stet
+++ b/src/main.stet
@@ -46,4 +46,5 @@
 fn run(path: Path) -> ui.Ending {
-  files = Folder.open(path)
+  var files = Folder.open(path)
   var state = files.load()
+  files.read_election()
   (ending, received) = terminal.full_screen(time_to_stop, screen => with ScreenIo = screen.io() {
