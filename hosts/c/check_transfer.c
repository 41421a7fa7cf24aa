// Checks the transfer request on standard input against a made-up plan, as a registry would.
//
//     check_transfer [AREA_CODE] < request.txt
//
// Exits with 0 if the request is accepted, 1 if it's refused, and 2 if it couldn't be checked.
#include <stdio.h>
#include <stdlib.h>
#include <string.h>

#include "sample_plan.h"

enum { ACCEPTED, REFUSED, TROUBLE };

// Returns all of a file's bytes, which the caller frees, or NULL.
static uint8_t *read_all(FILE *file, size_t *size) {
  uint8_t *bytes = NULL;
  *size = 0;
  for (size_t capacity = 4096;; capacity *= 2) {
    uint8_t *larger = realloc(bytes, capacity);
    if (!larger) break;
    bytes = larger;
    *size += fread(bytes + *size, 1, capacity - *size, file);
    if (ferror(file)) break;
    if (*size < capacity) return bytes;
  }

  free(bytes);
  return NULL;
}

// The library's texts have no zero byte after them.
static void print(phonelist_Text text, FILE *file) { fwrite(text.data, 1, text.size, file); }

static int check(const phonelist_Plan *plan, const phonelist_Terms *terms, phonelist_Bytes request) {
  // With a heap for each request, one that takes too much memory fails alone, and the plan lives on.
  phonelist_Heap heap = {.limit = 1 << 30};
  phonelist_TransferOrRefusal answer;
  phonelist_Text explanation;
  int status = TROUBLE;

  if (phonelist_try_read_request(&heap, plan, terms, request, &answer) == phonelist_RETURNED) {
    if (answer.kind == phonelist_TransferOrRefusal_ok) {
      // A registry would look up the owner of each of answer.ok.blocks here.
      print(answer.ok.text, stdout);
      status = ACCEPTED;
    } else if (phonelist_try_Refusal_explain(&heap, &answer.failed, &explanation) == phonelist_RETURNED) {
      print(explanation, stderr);
      status = REFUSED;
    }
  }

  if (status == TROUBLE) fprintf(stderr, "can't check the request: %s\n", phonelist_stopped());
  phonelist_free_heap(&heap);  // This frees the answer and the explanation.
  return status;
}

static int check_standard_input(const phonelist_Plan *plan, const char *area_code) {
  size_t size;
  uint8_t *request = read_all(stdin, &size);
  if (!request) {
    perror("can't read the request");
    return TROUBLE;
  }

  phonelist_Terms terms = {
      .area_code = {.data = area_code, .size = strlen(area_code)},
      .services = {.data = portable_services, .size = COUNT(portable_services)},
  };
  int status = check(plan, &terms, (phonelist_Bytes){request, size});
  free(request);
  return status;
}

int main(int argc, char **argv) {
  if (argc > 2) {
    fputs("usage: check_transfer [AREA_CODE] < request.txt\n", stderr);
    return TROUBLE;
  }

  phonelist_SeriesSlice series = {sample_series, COUNT(sample_series)};
  phonelist_PlanOrBadPlan plan = phonelist_Plan_new(&sample_dialing, series);
  if (plan.kind == phonelist_PlanOrBadPlan_failed) {
    phonelist_Text explanation = phonelist_BadPlan_explain(&plan.failed);
    fprintf(stderr, "bad plan: %.*s\n", (int)explanation.size, explanation.data);
    phonelist_drop_Text(&explanation);
    return TROUBLE;
  }

  int status = check_standard_input(&plan.ok, argc == 2 ? argv[1] : "");
  phonelist_drop_Plan(&plan.ok);
  if (fflush(stdout) != 0 || ferror(stdout)) {
    perror("can't write the answer");
    return TROUBLE;
  }

  return status;
}
