// Tests that no balloon's dialogue keeps the tool waiting. The hardest jobs are those that have
// room to spare in all, but only just fit or only just don't, so this closes in on that point.
#include <inttypes.h>
#include <signal.h>
#include <stdio.h>
#include <stdlib.h>
#include <sys/time.h>
#include <unistd.h>
#include "tool.h"

// The time is the processor's, so a busy machine doesn't use it up.
enum { SECONDS_PER_CALL = 3, JOBS = 18, MOST_PHRASES = 24, MOST_IN_STRETCH = 24 };

// The ways in which characters can be held together in one column.
typedef enum { SCREAM, GUIDED_WORD, WHOLE_PHRASES, STRETCH_KINDS } StretchKind;

typedef struct {
  Outline outline;
  lettering_Style style;
  lettering_Word words[MOST_PHRASES + 1];
  size_t count;
  char stretch[3 * MOST_IN_STRETCH + 1];
} Job;

static char complaint[100];
static size_t complaint_size;

static void complain(int signal) {
  (void)signal;
  _exit(write(STDOUT_FILENO, complaint, complaint_size) < 0 ? 2 : 1);
}

static int64_t below(int64_t limit) {
  static uint64_t state = 1;
  state = state * 6364136223846793005u + 1442695040888963407u;
  return (state >> 33) % limit;
}

// Makes some short phrases, with a long stretch that can't be broken anywhere among them. `unit` is
// how many units there are to a pixel.
static void make_job(Job *job, StretchKind kind, int64_t unit) {
  static const char *phrases[] = {"ねえ、", "それは", "ほんとうに", "「あれ」が", "ちょっと"};
  job->outline = (Outline){.shape = below(LEANING + 1), .width = (400 + below(300)) * unit};
  job->style = lettering_Style_usual(20 * unit, 40 * unit, 2 * unit, 10 * unit);
  job->style.may_split_phrases = kind != WHOLE_PHRASES;
  job->count = 1 + MOST_PHRASES / 3 + below(2 * MOST_PHRASES / 3);
  for (size_t i = 0; i < job->count; i++) {
    job->words[i] = (lettering_Word){.text = text_of(phrases[below(5)]), .ends_phrase = true};
  }

  char *end = job->stretch + sprintf(job->stretch, "あ");
  for (int64_t i = MOST_IN_STRETCH / 2 + below(MOST_IN_STRETCH / 2); i > 0; i--) end += sprintf(end, kind == SCREAM ? "ー" : "あ");
  lettering_Word *stretch = &job->words[below(2) ? job->count - 1 : (size_t)below(job->count)];
  stretch->text = text_of(job->stretch);
  if (kind == GUIDED_WORD) stretch->guide = text_of("よみかた");
}

static bool fits_in_time(Job *job, int number, int64_t height) {
  job->outline.height = height;
  lettering_Balloon balloon;
  lettering_Balloon_trace(0, job->outline.width, outline_room_at, &job->outline, &balloon);

  complaint_size = sprintf(complaint, "job %d took over %d s at a height of %" PRId64 "\n", number, SECONDS_PER_CALL, height);
  setitimer(ITIMER_VIRTUAL, &(struct itimerval){.it_value.tv_sec = SECONDS_PER_CALL}, NULL);
  lettering_LayoutListOrRefusal result =
      lettering_fit((lettering_WordSlice){job->words, job->count}, &balloon, &job->style, font_measure, NULL);
  setitimer(ITIMER_VIRTUAL, &(struct itimerval){0}, NULL);

  lettering_drop_Balloon(&balloon);
  if (result.kind == lettering_LayoutListOrRefusal_failed) return false;
  lettering_drop_LayoutList(&result.ok);
  return true;
}

// Before a split phrase comes first, every position has to be ruled out for whole ones. In a fine
// unit, trying them one at a time would take ten times as long as the rest of the call.
static void letter_split_phrases_in_time(void) {
  enum { UNIT = 500, CALLS = 200 };
  lettering_Word words[] = {{.text = text_of("どうして"), .ends_phrase = true}, {.text = text_of("ちょっと待って"), .ends_phrase = true},
                            {.text = text_of("ありがとうございました")}};
  lettering_Style style = lettering_Style_usual(20 * UNIT, 40 * UNIT, 2 * UNIT, 10 * UNIT);
  Outline outline = {OVAL, 300 * UNIT, 230 * UNIT};
  lettering_Balloon balloon;
  lettering_Balloon_trace(0, outline.width, outline_room_at, &outline, &balloon);

  complaint_size = sprintf(complaint, "%d ordinary calls took over %d s\n", CALLS, SECONDS_PER_CALL);
  setitimer(ITIMER_VIRTUAL, &(struct itimerval){.it_value.tv_sec = SECONDS_PER_CALL}, NULL);
  for (int call = 0; call < CALLS; call++) {
    lettering_LayoutListOrRefusal result = lettering_fit((lettering_WordSlice){words, 3}, &balloon, &style, font_measure, NULL);
    if (result.kind == lettering_LayoutListOrRefusal_failed || result.ok.data[0].split_phrases == 0) {
      puts("the first choice should have split a phrase");
      exit(1);
    }
    lettering_drop_LayoutList(&result.ok);
  }
  setitimer(ITIMER_VIRTUAL, &(struct itimerval){0}, NULL);

  lettering_drop_Balloon(&balloon);
  lettering_drop_Style(&style);
}

int main(void) {
  signal(SIGVTALRM, complain);
  letter_split_phrases_in_time();
  for (int number = 0; number < JOBS; number++) {
    // A pixel is about 150 micrometers.
    int64_t unit = number % 2 == 0 ? 1 : 150, too_low = 200 * unit, enough = 1000 * unit;
    Job job;
    make_job(&job, number % STRETCH_KINDS, unit);
    if (fits_in_time(&job, number, too_low) || !fits_in_time(&job, number, enough)) {
      printf("job %d doesn't begin to fit between the two heights\n", number);
      return 1;
    }

    while (enough - too_low > 1) {
      int64_t height = (too_low + enough) / 2;
      *(fits_in_time(&job, number, height) ? &enough : &too_low) = height;
    }
    lettering_drop_Style(&job.style);
  }
}
