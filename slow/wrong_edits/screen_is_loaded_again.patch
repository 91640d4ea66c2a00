The screen's loop can start again from the folder, and so shows no reports if the feed has gone.

--- a/src/main.stet
+++ b/src/main.stet
@@ -41,3 +41,3 @@
 fn run_view(files: Folder, edit state: App) {
-  if ui.every("feed", time_between_reads) { files.refresh(edit state) }
+  if ui.every("feed", time_between_reads) { state = files.load() catch _ { return } }
   if view.show(edit state) is some(command) { files.carry_out(command, edit state) }
