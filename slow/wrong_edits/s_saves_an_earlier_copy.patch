`s` reads the feed, and takes the snapshot from a copy of the state that it made before that.

--- a/src/folder.stet
+++ b/src/folder.stet
@@ -186,5 +186,7 @@
   // A correction may have come, or the election been mended, since the last read.
+  var earlier = copy state
   @refresh(edit state)
+  earlier.restart_reason = state.restart_reason
   state.notice = {
-    taken = state.snapshot(Clock.now())
+    taken = earlier.snapshot(Clock.now())
     @save_snapshot(taken)
