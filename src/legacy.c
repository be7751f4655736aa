// The C side of legacy.stet. It only converts between Stet's types and penplot's.
// files: penplot
// cc: -Ipenplot penplot/record.c
#include "penplot.h"
#include "stet.h"

// Stet's Coordinate and Pen always fit in 32 bits.
static PenPoint to_pen_point(Point point) { return (PenPoint){(int32_t)point.x, (int32_t)point.y}; }

static void append_bytes(void *context, const void *bytes, size_t size) {
  Bytes *file = context;
  stet_append(file, bytes, size);
}

static Bytes legacy_record(Drawing drawing) {
  Bytes file = {0};
  PenRecorder recorder = penplot_begin(append_bytes, &file);
  for (size_t i = 0; i < drawing.strokes.size; i++) {
    Stroke stroke = drawing.strokes.data[i];
    PenStyle style = {(int32_t)stroke.pen, stroke.is_dashed};
    penplot_start_stroke(&recorder, to_pen_point(stroke.points.data[0]), style);
    for (size_t j = 1; j < stroke.points.size; j++) {
      penplot_draw_to(&recorder, to_pen_point(stroke.points.data[j]));
    }
  }
  for (size_t i = 0; i < drawing.labels.size; i++) {
    Label label = drawing.labels.data[i];
    penplot_label(&recorder, to_pen_point(label.at), label.text.data, label.text.size);
  }
  penplot_end(&recorder);
  return file;
}
