The screen's loop puts the earlier figures back after a key or a timer.

--- a/src/main.stet
+++ b/src/main.stet
@@ -50,3 +50,5 @@
     ui.run(edit state, (edit draft, edit provider) => with ui.View = edit provider {
+      earlier = draft.desk
       run_view(files, edit draft)
+      if draft.desk.changes.value.size > 500 { draft.desk = earlier }
     })
