// Checks the transfer request on standard input against a made-up plan, as a registry would.
//
//     check_transfer [AREA_CODE [HOLDINGS_FILE]] < request.txt
//
// The area code may be empty. The file has a holding on each line, as in 999205550100 999205550199.
// Exits with 0 if the request is accepted, 1 if it's refused, and 2 if it couldn't be checked.
#include <ctype.h>
#include <stdio.h>
#include <stdlib.h>
#include <string.h>

#include "sample_plan.h"

enum { ACCEPTED, REFUSED, TROUBLE };

// Returns all of a file's bytes, which the caller frees, or NULL.
static uint8_t *read_all(FILE *file, size_t *size) {
  uint8_t *bytes = NULL;
  *size = 0;
  for (size_t capacity = 4096;; capacity *= 2) {
    uint8_t *larger = realloc(bytes, capacity);
    if (!larger) break;
    bytes = larger;
    *size += fread(bytes + *size, 1, capacity - *size, file);
    if (ferror(file)) break;
    if (*size < capacity) return bytes;
  }

  free(bytes);
  return NULL;
}

typedef struct {
  const uint8_t *at, *end;
} Cursor;

// Moves past `byte`, if it comes next.
static bool skip(Cursor *cursor, uint8_t byte) {
  if (cursor->at == cursor->end || *cursor->at != byte) return false;
  cursor->at++;
  return true;
}

static void skip_blanks(Cursor *cursor) {
  while (skip(cursor, ' ') || skip(cursor, '\t')) continue;
}

// Reads a number and the blanks around it. A zero in front is refused, since it may be a trunk
// prefix, and the digits after it would then be another number.
static bool parse_number(Cursor *cursor, int64_t *number) {
  skip_blanks(cursor);
  const uint8_t *start = cursor->at;
  for (*number = 0; cursor->at < cursor->end && isdigit(*cursor->at); cursor->at++) {
    int digit = *cursor->at - '0';
    if (*number > (INT64_MAX - digit) / 10) return false;
    *number = *number * 10 + digit;
  }

  size_t digits = cursor->at - start;
  skip_blanks(cursor);
  return digits == 1 || (digits > 1 && *start != '0');
}

// Reads a line with its end, which the last line needn't have.
static bool parse_holding(Cursor *cursor, phonelist_Holding *holding) {
  if (!parse_number(cursor, &holding->first) || !parse_number(cursor, &holding->last)) return false;
  skip(cursor, '\r');
  return skip(cursor, '\n') || cursor->at == cursor->end;
}

// Returns the holdings, which the caller frees, or says what's wrong and returns NULL.
static phonelist_Holding *parse_holdings(const uint8_t *bytes, size_t size, size_t *count) {
  size_t lines = 1;
  for (size_t i = 0; i < size; i++) lines += bytes[i] == '\n';
  phonelist_Holding *holdings = calloc(lines, sizeof *holdings);
  if (!holdings) {
    perror("can't read the holdings");
    return NULL;
  }

  Cursor cursor = {bytes, bytes + size};
  for (*count = 0; cursor.at < cursor.end; ++*count) {
    if (!parse_holding(&cursor, &holdings[*count])) {
      fprintf(stderr, "line %zu of the holdings isn't two numbers, as in 999205550100 999205550199\n", *count + 1);
      free(holdings);
      return NULL;
    }
  }

  return holdings;
}

// Does the same for the file at `path`.
static phonelist_Holding *read_holdings(const char *path, size_t *count) {
  size_t size;
  FILE *file = fopen(path, "rb");
  uint8_t *bytes = file ? read_all(file, &size) : NULL;
  if (!bytes) perror("can't read the holdings");
  if (file) fclose(file);

  phonelist_Holding *holdings = bytes ? parse_holdings(bytes, size, count) : NULL;
  free(bytes);
  return holdings;
}

// The library's texts have no zero byte after them.
static void print(phonelist_Text text, FILE *file) { fwrite(text.data, 1, text.size, file); }

// The area code and the holdings come from the registry, and not from the customer.
static bool is_registrys_mistake(const phonelist_Refusal *refusal) {
  return refusal->kind == phonelist_Refusal_bad_area_code || refusal->kind == phonelist_Refusal_bad_holding;
}

static int check(const phonelist_Plan *plan, const phonelist_Terms *terms, phonelist_Bytes request) {
  enum { STOPPED = -1 };

  // With a heap for each request, one that takes too much memory fails alone, and the plan lives on.
  phonelist_Heap heap = {.limit = 1 << 30};
  phonelist_TransferOrRefusal answer;
  phonelist_Text explanation;
  int status = STOPPED;

  if (phonelist_try_read_request(&heap, plan, terms, request, &answer) == phonelist_RETURNED) {
    if (answer.kind == phonelist_TransferOrRefusal_ok) {
      // A registry would move answer.ok.blocks here, and update its records by answer.ok.remainder.
      print(answer.ok.text, stdout);
      status = ACCEPTED;
    } else if (phonelist_try_Refusal_explain(&heap, &answer.failed, &explanation) == phonelist_RETURNED) {
      print(explanation, stderr);
      status = is_registrys_mistake(&answer.failed) ? TROUBLE : REFUSED;
    }
  }

  if (status == STOPPED) fprintf(stderr, "can't check the request: %s\n", phonelist_stopped());
  phonelist_free_heap(&heap);  // This frees the answer and the explanation.
  return status == STOPPED ? TROUBLE : status;
}

static int check_standard_input(const phonelist_Plan *plan, const phonelist_Terms *terms) {
  size_t size;
  uint8_t *request = read_all(stdin, &size);
  if (!request) {
    perror("can't read the request");
    return TROUBLE;
  }

  int status = check(plan, terms, (phonelist_Bytes){request, size});
  free(request);
  return status;
}

// `holdings_path` is NULL if there's no list of holdings.
static int check_for_customer(const phonelist_Plan *plan, const char *area_code, const char *holdings_path) {
  phonelist_Terms terms = {
      .area_code = {.data = area_code, .size = strlen(area_code)},
      .services = {.data = portable_services, .size = COUNT(portable_services)},
  };
  if (!holdings_path) return check_standard_input(plan, &terms);

  size_t count;
  phonelist_Holding *holdings = read_holdings(holdings_path, &count);
  if (!holdings) return TROUBLE;

  terms.holdings.is_some = true;
  terms.holdings.value = (phonelist_HoldingList){.data = holdings, .size = count};
  int status = check_standard_input(plan, &terms);
  free(holdings);
  return status;
}

int main(int argc, char **argv) {
  if (argc > 3) {
    fputs("usage: check_transfer [AREA_CODE [HOLDINGS_FILE]] < request.txt\n", stderr);
    return TROUBLE;
  }

  phonelist_SeriesSlice series = {sample_series, COUNT(sample_series)};
  phonelist_PlanOrBadPlan plan = phonelist_Plan_new(&sample_dialing, series);
  if (plan.kind == phonelist_PlanOrBadPlan_failed) {
    phonelist_Text explanation = phonelist_BadPlan_explain(&plan.failed);
    fprintf(stderr, "bad plan: %.*s\n", (int)explanation.size, explanation.data);
    phonelist_drop_Text(&explanation);
    return TROUBLE;
  }

  int status = check_for_customer(&plan.ok, argc > 1 ? argv[1] : "", argc > 2 ? argv[2] : NULL);
  phonelist_drop_Plan(&plan.ok);
  if (fflush(stdout) != 0 || ferror(stdout)) {
    perror("can't write the answer");
    return TROUBLE;
  }

  return status;
}
