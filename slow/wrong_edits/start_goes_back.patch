The start reads the feed, and can then show no reports.

--- a/src/folder.stet
+++ b/src/folder.stet
@@ -62,3 +62,5 @@
   var loaded = App { desk: Desk.new(parsed, @read_acknowledged()) }
+  earlier = loaded.desk
   @read_feed(edit loaded)
+  if loaded.desk.changes.value.size > 500 { loaded.desk = earlier }
   loaded
