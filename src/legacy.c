// The C side of legacy.stet. It only converts between Stet's types and penplot's.
// files: penplot
// cc: -Ipenplot penplot/record.c penplot/read.c
#include "penplot.h"
#include "stet.h"

// Stet's Coordinate and Pen always fit in 32 bits.
static PenPoint to_pen_point(Point point) { return (PenPoint){(int32_t)point.x, (int32_t)point.y}; }

static void append_bytes(void *context, const void *bytes, size_t size) {
  Bytes *file = context;
  stet_append(file, bytes, size);
}

static Bytes legacy_record(Drawing drawing) {
  Bytes file = {0};
  PenRecorder recorder = penplot_begin(append_bytes, &file);
  for (size_t i = 0; i < drawing.strokes.size; i++) {
    Stroke stroke = drawing.strokes.data[i];
    PenStyle style = {(int32_t)stroke.pen, stroke.is_dashed};
    penplot_start_stroke(&recorder, to_pen_point(stroke.points.data[0]), style);
    for (size_t j = 1; j < stroke.points.size; j++) {
      penplot_draw_to(&recorder, to_pen_point(stroke.points.data[j]));
    }
  }
  for (size_t i = 0; i < drawing.labels.size; i++) {
    Label label = drawing.labels.data[i];
    penplot_label(&recorder, to_pen_point(label.at), label.text.data, label.text.size);
  }
  penplot_end(&recorder);
  return file;
}

static void draw_to(void *context, PenPoint point) {
  StrokeList strokes = ((Drawing *)context)->strokes;
  stet_push(&strokes.data[strokes.size - 1].points, (Point){point.x, point.y});
}

static void start_stroke(void *context, PenPoint start, PenStyle style) {
  Drawing *drawing = context;
  stet_push(&drawing->strokes, (Stroke){.pen = style.pen, .is_dashed = style.is_dashed});
  draw_to(context, start);
}

static void start_label(void *context, PenPoint at) {
  Drawing *drawing = context;
  stet_push(&drawing->labels, (Label){.at = {at.x, at.y}});
}

static void add_text(void *context, const uint8_t *text, size_t size) {
  LabelList labels = ((Drawing *)context)->labels;
  append_bytes(&labels.data[labels.size - 1].text, text, size);
}

static StetOutcome legacy_read(Bytes file, StetOutcome ok(Drawing result)) {
  static const Damage damages[] = {
    [PENPLOT_NOT_AN_INSTRUCTION] = Damage_not_an_instruction,
    [PENPLOT_UNSUPPORTED] = Damage_unsupported,
    [PENPLOT_BAD_NUMBERS] = Damage_bad_numbers,
    [PENPLOT_OUT_OF_RANGE] = Damage_out_of_range,
    [PENPLOT_LOST_POSITION] = Damage_lost_position,
    [PENPLOT_CUT_SHORT] = Damage_cut_short,
  };
  Drawing drawing = {0};
  PenListener listener = {start_stroke, draw_to, start_label, add_text, &drawing};
  size_t offset;
  PenStatus status = penplot_read(file.data, file.size, listener, &offset);
  return status == PENPLOT_OK ? ok(drawing) : fail_with_Damaged((Damaged){(int64_t)offset, damages[status]});
}
