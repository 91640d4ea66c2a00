`s` reads the feed, and puts the earlier figures back ahead of saving.

--- a/src/folder.stet
+++ b/src/folder.stet
@@ -186,3 +186,5 @@
   // A correction may have come, or the election been mended, since the last read.
+  earlier = state.desk
   @refresh(edit state)
+  state.desk = earlier
   state.notice = {
