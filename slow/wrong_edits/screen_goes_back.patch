The screen's loop puts the earlier figures back after a key or a timer.

--- a/src/main.stet
+++ b/src/main.stet
@@ -53,3 +53,5 @@
 
+      earlier = draft.desk
       with ui.View = edit provider { run_view(files, edit draft) }
+      if draft.desk.changes.value.size > 500 { draft.desk = earlier }
     })
