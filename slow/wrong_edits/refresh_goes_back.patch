A refresh reads the feed, and puts the earlier figures back if over 500 changes are waiting.

--- a/src/folder.stet
+++ b/src/folder.stet
@@ -96,3 +96,5 @@
 
+  earlier = state.desk
   @read_feed(edit state)
+  if state.desk.changes.value.size > 500 { state.desk = earlier }
   state.restart_reason = @restart_reason()
