// Tests the library as C sees it: its data, its callbacks, its memory and its errors.
#include <pthread.h>
#include <stdio.h>
#include <stdlib.h>
#include <string.h>
#include "tool.h"

#define EXPECT(condition) \
  if (!(condition)) printf("%s:%d: failed: %s\n", __FILE__, __LINE__, #condition), exit(1)
#define COUNT(array) (sizeof(array) / sizeof *(array))
#define TEXT(literal) {literal, sizeof literal - 1, 0}

static const lettering_Word speech[] = {
  {.text = TEXT("まさか、"), .ends_phrase = true},
  {.text = TEXT("「")},
  {.text = TEXT("本当"), .guide = TEXT("ほんとう")},
  {.text = TEXT("」の"), .ends_phrase = true},
  {.text = TEXT("志"), .guide = TEXT("こころざし")},
  {.text = TEXT("だったの？"), .ends_phrase = true},
};
static const lettering_WordSlice speech_slice = {speech, COUNT(speech)};

static bool is_text(lettering_Text text, const char *string) {
  return text.size == strlen(string) && memcmp(text.data, string, text.size) == 0;
}

// Asks the outline itself, and not the library's copy of it.
static void expect_inside(lettering_GlyphList glyphs, Outline *outline, int64_t margin) {
  for (const lettering_Glyph *glyph = glyphs.data; glyph < glyphs.data + glyphs.size; glyph++) {
    for (int64_t x = glyph->left - margin; x < glyph->left + glyph->width + margin; x++) {
      lettering_Room room = outline_room_at(outline, x);
      EXPECT(room.top <= glyph->top - margin && glyph->top + glyph->height + margin <= room.bottom);
    }
  }
}

// Expects the glyphs to spell the start of `rest`, and returns what's left.
static const char *expect_spelled(lettering_GlyphList glyphs, const char *rest) {
  for (size_t g = 0; g < glyphs.size; g++) {
    EXPECT(strncmp(rest, glyphs.data[g].text.data, glyphs.data[g].text.size) == 0);
    rest += glyphs.data[g].text.size;
  }
  return rest;
}

// Letters `speech` some number of times over, checks each choice, and returns how many there were.
// It uses no heap, so it frees each value.
static size_t letter_speech(Outline outline, size_t times, const lettering_Style *style) {
  lettering_Word *words = malloc(times * sizeof speech);
  EXPECT(words);
  for (size_t i = 0; i < times; i++) memcpy(words + i * COUNT(speech), speech, sizeof speech);

  lettering_Balloon balloon;
  lettering_Balloon_trace(0, outline.width, outline_room_at, &outline, &balloon);
  lettering_LayoutListOrRefusal result =
      lettering_fit((lettering_WordSlice){words, times * COUNT(speech)}, &balloon, style, font_measure, NULL);
  lettering_drop_Balloon(&balloon);
  free(words);
  if (result.kind == lettering_LayoutListOrRefusal_failed) {
    EXPECT(result.failed.kind == lettering_Refusal_does_not_fit);
    return 0;
  }

  size_t choices = result.ok.size;
  for (const lettering_Layout *layout = result.ok.data; layout < result.ok.data + choices; layout++) {
    const char *text = "まさか、「本当」の志だったの？", *guides = "ほんとうこころざし";
    for (size_t c = 0; c < layout->columns.size; c++) {
      lettering_Column column = layout->columns.data[c];
      expect_inside(column.glyphs, &outline, style->margin);
      expect_inside(column.guides, &outline, style->margin);

      lettering_Text first = column.glyphs.data[0].text, last = column.glyphs.data[column.glyphs.size - 1].text;
      EXPECT(!is_text(first, "、") && !is_text(first, "」") && !is_text(first, "っ") && !is_text(first, "？"));
      EXPECT(!is_text(last, "「"));
      if (times > 1) continue;
      text = expect_spelled(column.glyphs, text);
      guides = expect_spelled(column.guides, guides);
    }
    EXPECT(times > 1 || (*text == 0 && *guides == 0));
  }

  lettering_drop_LayoutList(&result.ok);
  return choices;
}

static void test_every_shape_from_too_small_to_roomy(const lettering_Style *style) {
  for (Shape shape = OVAL; shape <= LEANING; shape++) {
    for (int64_t width = 100; width <= 400; width += 13) {
      size_t choices = letter_speech((Outline){shape, width, width * 5 / 4}, 1, style);
      if (width <= 120) EXPECT(choices == 0);
      if (width >= 250) EXPECT(1 <= choices && choices <= 3);
    }
  }
}

static void test_large_jobs(const lettering_Style *style) {
  EXPECT(letter_speech((Outline){CLOUD, 1800, 2000}, 70, style) > 0);
  EXPECT(letter_speech((Outline){CLOUD, 1000, 1200}, 70, style) > 0);
  EXPECT(letter_speech((Outline){CLOUD, 1000, 1180}, 70, style) == 0);

  // A balloon of 6 by 8 cm, in micrometers.
  lettering_Style fine = *style;
  fine.min_size = 3000, fine.max_size = 7000, fine.size_step = 250, fine.margin = 1500;
  EXPECT(letter_speech((Outline){OVAL, 60000, 80000}, 4, &fine) > 0);
  EXPECT(letter_speech((Outline){OVAL, 60000, 80000}, 14, &fine) == 0);
}

typedef struct {
  const lettering_Balloon *balloon;
  const lettering_Style *style;
  int64_t checksum;
} Job;

static void *run_job(void *context) {
  Job *job = context;
  for (int round = 0; round < 20; round++) {
    lettering_LayoutListOrRefusal result = lettering_fit(speech_slice, job->balloon, job->style, font_measure, NULL);
    EXPECT(result.kind == lettering_LayoutListOrRefusal_ok);
    lettering_ColumnList columns = result.ok.data[0].columns;
    for (size_t c = 0; c < columns.size; c++) {
      job->checksum += columns.data[c].glyphs.data[0].left * 1000 + columns.data[c].glyphs.data[0].top;
    }
    lettering_drop_LayoutList(&result.ok);
  }
  return NULL;
}

static void test_threads_share_a_balloon(const lettering_Balloon *balloon, const lettering_Style *style) {
  Job alone = {balloon, style, 0}, jobs[] = {alone, alone, alone, alone};
  pthread_t threads[COUNT(jobs)];
  run_job(&alone);
  for (size_t i = 0; i < COUNT(jobs); i++) EXPECT(pthread_create(&threads[i], NULL, run_job, &jobs[i]) == 0);
  for (size_t i = 0; i < COUNT(jobs); i++) EXPECT(pthread_join(threads[i], NULL) == 0 && jobs[i].checksum == alone.checksum);
}

static void test_a_missing_glyph_is_named(const lettering_Balloon *balloon, const lettering_Style *style) {
  lettering_Word word = {.text = TEXT("あ\nい")};
  lettering_LayoutListOrRefusal result = lettering_fit((lettering_WordSlice){&word, 1}, balloon, style, font_measure, NULL);
  EXPECT(result.kind == lettering_LayoutListOrRefusal_failed && result.failed.kind == lettering_Refusal_missing_glyph);
  EXPECT(is_text(result.failed.missing_glyph, "\n"));
  lettering_drop_Refusal(&result.failed);
}

// The usual lists belong to the library, so each is freed before it's replaced.
static void test_the_publishers_lists_replace_the_usual_ones(const lettering_Balloon *balloon) {
  lettering_Style style = lettering_Style_usual(20, 40, 2, 10);
  lettering_drop_Text(&style.never_first);
  lettering_drop_Text(&style.never_last);
  lettering_drop_Text(&style.paired);
  style.never_first = text_of("あ");
  style.never_last = text_of("い");
  style.paired = text_of("う");

  lettering_Word words[] = {{.text = TEXT("あ")}, {.text = TEXT("い")}, {.text = TEXT("！「")}};
  lettering_LayoutListOrRefusal results[COUNT(words)];
  for (size_t i = 0; i < COUNT(words); i++) {
    results[i] = lettering_fit((lettering_WordSlice){&words[i], 1}, balloon, &style, font_measure, NULL);
  }

  EXPECT(results[0].kind == lettering_LayoutListOrRefusal_failed && results[0].failed.kind == lettering_Refusal_forbidden_opening);
  EXPECT(results[1].kind == lettering_LayoutListOrRefusal_failed && results[1].failed.kind == lettering_Refusal_forbidden_closing);
  EXPECT(results[2].kind == lettering_LayoutListOrRefusal_ok);
  lettering_drop_LayoutList(&results[2].ok);

  // This balloon has room for only one character in each column.
  Outline outline = {OVAL, 400, 55};
  lettering_Balloon low;
  lettering_Balloon_trace(0, outline.width, outline_room_at, &outline, &low);
  lettering_Word pair = {.text = TEXT("うう")}, dots = {.text = TEXT("……")};
  lettering_LayoutListOrRefusal result = lettering_fit((lettering_WordSlice){&pair, 1}, &low, &style, font_measure, NULL);
  EXPECT(result.kind == lettering_LayoutListOrRefusal_failed && result.failed.kind == lettering_Refusal_does_not_fit);
  result = lettering_fit((lettering_WordSlice){&dots, 1}, &low, &style, font_measure, NULL);
  EXPECT(result.kind == lettering_LayoutListOrRefusal_ok && result.ok.data[0].columns.size == 2);
  lettering_drop_LayoutList(&result.ok);
  lettering_drop_Balloon(&low);
}

// Horizontal forms are twice as wide as vertical ones.
static lettering_GlyphSizeOrNone measure_wide_rows(void *context, lettering_Str character, int64_t size, lettering_Role role) {
  lettering_GlyphSizeOrNone box = font_measure(context, character, size, role);
  if (role == lettering_Role_row) box.value.width *= 2;
  return box;
}

static void test_a_glyph_tells_of_its_row(const lettering_Balloon *balloon, const lettering_Style *style) {
  lettering_Word words[] = {{.text = TEXT("OK"), .is_row = true}, {.text = TEXT("だ")}};
  lettering_LayoutListOrRefusal result = lettering_fit((lettering_WordSlice){words, 2}, balloon, style, measure_wide_rows, NULL);
  EXPECT(result.kind == lettering_LayoutListOrRefusal_ok && result.ok.data[0].size == 40);
  lettering_GlyphList glyphs = result.ok.data[0].columns.data[0].glyphs;
  EXPECT(glyphs.size == 3 && !glyphs.data[2].in_row.is_some);
  for (int64_t i = 0; i < 2; i++) {
    lettering_InRow place = glyphs.data[i].in_row.value;
    EXPECT(glyphs.data[i].in_row.is_some && place.index == i && place.count == 2);
    EXPECT(place.measured_width == 40 && glyphs.data[i].width == 20 && place.row_width == 40 && place.row_height == 40);
  }
  lettering_drop_LayoutList(&result.ok);
}

static lettering_GlyphSizeOrNone measure_negative(void *context, lettering_Str character, int64_t size, lettering_Role role) {
  return font_measure(context, character, -size, role);
}

static lettering_TryStatus try_fit(lettering_Text text, const lettering_Balloon *balloon, lettering_Style style,
                                   lettering_fit_measure measure) {
  lettering_Heap heap = {0};
  lettering_Word word = {.text = text};
  lettering_TryStatus status = lettering_TRY(&heap, lettering_fit((lettering_WordSlice){&word, 1}, balloon, &style, measure, NULL));
  lettering_free_heap(&heap);
  return status;
}

static void test_bad_arguments_stop_only_the_call(const lettering_Balloon *balloon, const lettering_Style *style) {
  lettering_Style upside_down = *style, no_step = *style;
  upside_down.min_size = style->max_size + 1;
  no_step.size_step = 0;
  for (int64_t limit = -1; limit <= 5; limit++) {
    lettering_Style joining = *style;
    joining.join_limit = limit;
    EXPECT(try_fit(text_of("12"), balloon, joining, font_measure) == (0 <= limit && limit <= 4 ? lettering_RETURNED : lettering_PANICKED));
  }
  EXPECT(try_fit(text_of("\xe3\x81"), balloon, *style, font_measure) == lettering_PANICKED);
  EXPECT(try_fit(text_of("あ"), balloon, upside_down, font_measure) == lettering_PANICKED);
  EXPECT(try_fit(text_of("あ"), balloon, no_step, font_measure) == lettering_PANICKED);
  EXPECT(try_fit(text_of("あ"), balloon, *style, measure_negative) == lettering_PANICKED);
  EXPECT(try_fit(text_of("あ"), balloon, *style, font_measure) == lettering_RETURNED);
}

static lettering_Room room_of_60(void *context, int64_t x) {
  (void)context;
  (void)x;
  return (lettering_Room){.top = 0, .bottom = 60};
}

static lettering_TryStatus fit_in_heap(lettering_Heap *heap, const char *text, const lettering_Balloon *balloon,
                                       const lettering_Style *style, lettering_LayoutListOrRefusal *result) {
  lettering_Word word = {.text = text_of(text)};
  return lettering_TRY(heap, *result = lettering_fit((lettering_WordSlice){&word, 1}, balloon, style, font_measure, NULL));
}

static bool begins_with(const lettering_LayoutListOrRefusal *result, const char *text, int64_t left, int64_t top) {
  if (result->kind != lettering_LayoutListOrRefusal_ok) return false;
  const lettering_Glyph *first = &result->ok.data[0].columns.data[0].glyphs.data[0];
  return is_text(first->text, text) && first->left == left && first->top == top;
}

static void test_a_call_that_stops_loses_only_its_own_heap(void) {
  lettering_Heap first = {0}, second = {0}, fresh = {0};
  lettering_Balloon balloon;
  lettering_Style style;
  lettering_LayoutListOrRefusal earlier, later;
  EXPECT(lettering_TRY(&first, lettering_Balloon_trace(0, 40, room_of_60, NULL, &balloon)) == lettering_RETURNED);
  EXPECT(lettering_TRY(&first, style = lettering_Style_usual(20, 20, 2, 10)) == lettering_RETURNED);
  EXPECT(fit_in_heap(&first, "はい", &balloon, &style, &earlier) == lettering_RETURNED);

  EXPECT(fit_in_heap(&second, "\xe3\x81", &balloon, &style, &later) == lettering_PANICKED);
  EXPECT(fit_in_heap(&second, "はい", &balloon, &style, &later) == lettering_HEAP_LOST);

  EXPECT(begins_with(&earlier, "は", 10, 10));
  EXPECT(fit_in_heap(&fresh, "はい", &balloon, &style, &later) == lettering_RETURNED);
  EXPECT(begins_with(&later, "は", 10, 10));

  // A stop also frees the layouts that were already in its heap.
  EXPECT(fresh.size > 0);
  EXPECT(fit_in_heap(&fresh, "\xe3\x81", &balloon, &style, &later) == lettering_PANICKED);
  EXPECT(fresh.size == 0);

  lettering_free_heap(&fresh);
  lettering_free_heap(&second);
  lettering_free_heap(&first);
}

int main(void) {
  lettering_Style style = lettering_Style_usual(20, 40, 2, 10);
  Outline outline = {OVAL, 300, 400};
  lettering_Balloon balloon;
  lettering_Balloon_trace(0, outline.width, outline_room_at, &outline, &balloon);

  test_every_shape_from_too_small_to_roomy(&style);
  test_large_jobs(&style);
  test_threads_share_a_balloon(&balloon, &style);
  test_a_missing_glyph_is_named(&balloon, &style);
  test_the_publishers_lists_replace_the_usual_ones(&balloon);
  test_a_glyph_tells_of_its_row(&balloon, &style);
  test_bad_arguments_stop_only_the_call(&balloon, &style);
  test_a_call_that_stops_loses_only_its_own_heap();

  lettering_drop_Balloon(&balloon);
  lettering_drop_Style(&style);
}
