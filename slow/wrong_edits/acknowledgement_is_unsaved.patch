Acknowledging some changes covers one more, which isn't saved.

--- a/src/desk.stet
+++ b/src/desk.stet
@@ -60,2 +60,8 @@
 
+pub fn with_first_seen(desk: Desk) -> Desk {
+  var seen = copy desk.acknowledged.value
+  if desk.changes.value.first() is some(change) { seen.add(change) }
+  Desk.of(desk.feed_bytes, desk.board, Frozen.of(seen))
+}
+
 // A district is given by its position in the election's list.
--- a/src/folder.stet
+++ b/src/folder.stet
@@ -166,3 +166,6 @@
   match command {
-    :acknowledge(first, end) => @acknowledge(first, end, edit state)
+    :acknowledge(first, end) => {
+      @acknowledge(first, end, edit state)
+      state.desk = desk.with_first_seen(state.desk)
+    }
     :save_snapshot => @publish(edit state)
