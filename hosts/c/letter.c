// Letters one balloon. It lists the choices, and draws them side by side in an SVG file.
#include <inttypes.h>
#include <stdio.h>
#include <stdlib.h>
#include <string.h>
#include "tool.h"

enum { MIN_SIZE = 20, MAX_SIZE = 40, SIZE_STEP = 2, MARGIN = 10, SPACING = 20 };

typedef struct {
  bool exempts_ends;
  int64_t join_limit;
} Options;

static int usage(void) {
  fputs("usage: letter [--exempt-ends] [--join LIMIT] oval|cloud|leaning WIDTH HEIGHT FILE.svg WORD...\n"
        "A word is TEXT or TEXT=GUIDE. A / at its end marks a phrase break, and // forces a break.\n"
        "Write its text as [TEXT] to set it as a row, side by side in one cell.\n"
        "--exempt-ends lets the dialogue open or close with a forbidden character.\n"
        "--join makes rows of numbers, and of marks such as !?, of up to LIMIT characters (0 to 4).\n", stderr);
  return 2;
}

static bool read_shape(const char *name, Shape *shape) {
  static const char *names[] = {[OVAL] = "oval", [CLOUD] = "cloud", [LEANING] = "leaning"};
  for (*shape = OVAL; *shape <= LEANING; ++*shape) {
    if (strcmp(name, names[*shape]) == 0) return true;
  }
  return false;
}

static bool read_length(const char *digits, int64_t *length) {
  char *end;
  *length = strtoll(digits, &end, 10);
  return *end == 0 && 1 <= *length && *length <= INT32_MAX;
}

static bool read_join_limit(const char *digit, int64_t *limit) {
  *limit = digit[0] - '0';
  return 0 <= *limit && *limit <= 4 && digit[1] == 0;
}

// Removes `suffix` from the argument's end, and returns whether it was there.
static bool cut_suffix(char *argument, const char *suffix) {
  size_t size = strlen(argument), suffix_size = strlen(suffix);
  bool has_suffix = size >= suffix_size && strcmp(argument + size - suffix_size, suffix) == 0;
  if (has_suffix) argument[size - suffix_size] = 0;
  return has_suffix;
}

// Cuts the argument up in place.
static lettering_Word read_word(char *argument) {
  bool ends_column = cut_suffix(argument, "//");
  bool ends_phrase = cut_suffix(argument, "/");
  char *guide = strchr(argument, '=');
  if (guide) *guide++ = 0;
  size_t size = strlen(argument);
  bool is_row = argument[0] == '[' && argument[size - 1] == ']';
  if (is_row) argument[size - 1] = 0, argument++;
  return (lettering_Word){.text = text_of(argument), .guide = text_of(guide ? guide : ""),
                          .ends_phrase = ends_phrase, .is_row = is_row, .ends_column = ends_column};
}

static void explain(const lettering_Refusal *refusal) {
  switch (refusal->kind) {
    case lettering_Refusal_no_text: fputs("There's no text.\n", stderr); break;
    case lettering_Refusal_guide_without_text:
      fprintf(stderr, "Word %" PRId64 " has a guide and no text.\n", refusal->guide_without_text + 1);
      break;
    case lettering_Refusal_forbidden_opening: fputs("The first character may not begin a column.\n", stderr); break;
    case lettering_Refusal_forbidden_closing: fputs("The last character may not end a column.\n", stderr); break;
    case lettering_Refusal_missing_glyph:
      fprintf(stderr, "The font lacks \"%.*s\".\n", (int)refusal->missing_glyph.size, refusal->missing_glyph.data);
      break;
    case lettering_Refusal_does_not_fit: fputs("The text doesn't fit at the minimum size.\n", stderr); break;
    case lettering_Refusal_row_too_long:
      fprintf(stderr, "Word %" PRId64 " is too long for a row.\n", refusal->row_too_long + 1);
      break;
    case lettering_Refusal_forbidden_break:
      fprintf(stderr, "A break is forced after word %" PRId64 ", where a column may not end.\n", refusal->forbidden_break + 1);
      break;
  }
}

static void list_choice(const lettering_Layout *layout) {
  printf("size %" PRId64 ":", layout->size);
  for (size_t c = 0; c < layout->columns.size; c++) {
    lettering_GlyphList glyphs = layout->columns.data[c].glyphs;
    fputs(c == 0 ? " " : " | ", stdout);
    for (size_t g = 0; g < glyphs.size; g++) fwrite(glyphs.data[g].text.data, 1, glyphs.data[g].text.size, stdout);
  }
  putchar('\n');
}

static void draw_outline(FILE *svg, Outline *outline) {
  fputs("<polygon fill='white' stroke='black' stroke-width='2' points='", svg);
  for (int64_t x = 0; x < outline->width; x++) fprintf(svg, "%" PRId64 ",%" PRId64 " ", x, outline_room_at(outline, x).top);
  for (int64_t x = outline->width; x-- > 0;) fprintf(svg, "%" PRId64 ",%" PRId64 " ", x, outline_room_at(outline, x).bottom);
  fputs("'/>\n", svg);
}

// Draws the horizontal form, squeezed about the center of its box.
static void draw_in_row(FILE *svg, const lettering_Glyph *glyph, int64_t size) {
  int64_t measured = glyph->in_row.value.measured_width;
  fprintf(svg, "<text transform='translate(%.1f %.1f) scale(%.4g 1)' font-size='%" PRId64 "' text-anchor='middle'"
               " dominant-baseline='central' style='writing-mode: horizontal-tb'><![CDATA[%.*s]]></text>\n",
          glyph->left + glyph->width / 2.0, glyph->top + glyph->height / 2.0,
          measured > 0 ? (double)glyph->width / measured : 1, size, (int)glyph->text.size, glyph->text.data);
}

static void draw_glyphs(FILE *svg, lettering_GlyphList glyphs, int64_t size) {
  for (size_t g = 0; g < glyphs.size; g++) {
    const lettering_Glyph *glyph = &glyphs.data[g];
    if (glyph->in_row.is_some) {
      draw_in_row(svg, glyph, size);
      continue;
    }

    fprintf(svg, "<text x='%.1f' y='%" PRId64 "' font-size='%" PRId64 "'><![CDATA[%.*s]]></text>\n",
            glyph->left + glyph->width / 2.0, glyph->top, size, (int)glyph->text.size, glyph->text.data);
  }
}

static bool draw_choices(const char *path, Outline *outline, lettering_LayoutList layouts) {
  FILE *svg = fopen(path, "w");
  if (!svg) return false;

  int64_t pitch = outline->width + SPACING;
  fprintf(svg, "<svg xmlns='http://www.w3.org/2000/svg' width='%" PRId64 "' height='%" PRId64 "' xml:lang='ja'>\n"
               "<style>text { writing-mode: vertical-rl; text-orientation: upright }</style>\n",
          pitch * (int64_t)layouts.size + SPACING, outline->height + 2 * SPACING);
  for (size_t i = 0; i < layouts.size; i++) {
    const lettering_Layout *layout = &layouts.data[i];
    fprintf(svg, "<g transform='translate(%" PRId64 " %d)'>\n", pitch * (int64_t)i + SPACING, SPACING);
    draw_outline(svg, outline);
    for (size_t c = 0; c < layout->columns.size; c++) {
      draw_glyphs(svg, layout->columns.data[c].glyphs, layout->size);
      draw_glyphs(svg, layout->columns.data[c].guides, layout->guide_size);
    }
    fputs("</g>\n", svg);
  }
  fputs("</svg>\n", svg);

  bool is_written = !ferror(svg);
  return fclose(svg) == 0 && is_written;
}

static lettering_Style house_style(Options options) {
  lettering_Style style = lettering_Style_usual(MIN_SIZE, MAX_SIZE, SIZE_STEP, MARGIN);
  style.exempts_dialogue_ends = options.exempts_ends;
  style.join_limit = options.join_limit;
  return style;
}

// Everything that the library makes here is in `heap`. A bad argument, such as text that isn't
// UTF-8, stops a call, which outside lettering_TRY would end the process.
static bool letter(lettering_Heap *heap, Outline *outline, lettering_WordSlice words, Options options, const char *path) {
  lettering_Balloon balloon;
  lettering_Style style;
  lettering_LayoutListOrRefusal result;
  if (lettering_TRY(heap, lettering_Balloon_trace(0, outline->width, outline_room_at, outline, &balloon)) != lettering_RETURNED
      || lettering_TRY(heap, style = house_style(options)) != lettering_RETURNED
      || lettering_TRY(heap, result = lettering_fit(words, &balloon, &style, font_measure, NULL)) != lettering_RETURNED) {
    fprintf(stderr, "%s\n", lettering_stopped());
    return false;
  }

  if (result.kind == lettering_LayoutListOrRefusal_failed) {
    explain(&result.failed);
    return false;
  }

  for (size_t i = 0; i < result.ok.size; i++) list_choice(&result.ok.data[i]);
  if (fflush(stdout) != 0 || ferror(stdout)) {
    perror("standard output");
    return false;
  }

  if (draw_choices(path, outline, result.ok)) return true;
  perror(path);
  return false;
}

int main(int argc, char **argv) {
  Options options = {0};
  for (; argc > 1 && argv[1][0] == '-'; argc--, argv++) {
    if (strcmp(argv[1], "--exempt-ends") == 0) {
      options.exempts_ends = true;
    } else if (strcmp(argv[1], "--join") == 0 && argc > 2 && read_join_limit(argv[2], &options.join_limit)) {
      argc--, argv++;
    } else {
      return usage();
    }
  }

  Outline outline;
  if (argc < 6 || !read_shape(argv[1], &outline.shape) || !read_length(argv[2], &outline.width)
      || !read_length(argv[3], &outline.height)) {
    return usage();
  }

  size_t count = argc - 5;
  lettering_Word *words = calloc(count, sizeof *words);
  if (!words) {
    perror("letter");
    return 1;
  }
  for (size_t i = 0; i < count; i++) words[i] = read_word(argv[5 + i]);

  lettering_Heap heap = {0};
  bool is_lettered = letter(&heap, &outline, (lettering_WordSlice){words, count}, options, argv[4]);
  lettering_free_heap(&heap);
  free(words);
  return is_lettered ? 0 : 1;
}
