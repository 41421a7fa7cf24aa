// Uses the library as a daemon would: for a long time, on several threads, and on large or hostile
// requests.
#include <inttypes.h>
#include <pthread.h>
#include <stdarg.h>
#include <stdio.h>
#include <stdlib.h>
#include <string.h>
#include <time.h>

#include "sample_plan.h"

#define CHECK(condition)                                                \
  do {                                                                  \
    if (!(condition)) {                                                 \
      fprintf(stderr, "%s:%d: not %s\n", __FILE__, __LINE__, #condition); \
      exit(1);                                                          \
    }                                                                   \
  } while (0)

static phonelist_Plan plan;

static const phonelist_Terms terms = {
    .area_code = TEXT("20"),
    .services = {.data = portable_services, .size = COUNT(portable_services)},
};

static phonelist_Bytes bytes(const char *text) {
  return (phonelist_Bytes){(const uint8_t *)text, strlen(text)};
}

static bool is_text(phonelist_Text text, const char *expected) {
  return text.size == strlen(expected) && memcmp(text.data, expected, text.size) == 0;
}

static phonelist_Plan new_plan(const phonelist_Series *series, size_t count) {
  phonelist_PlanOrBadPlan made = phonelist_Plan_new(&sample_dialing, (phonelist_SeriesSlice){series, count});
  CHECK(made.kind == phonelist_PlanOrBadPlan_ok);
  return made.ok;
}

static phonelist_Transfer transfer_of(phonelist_TransferOrRefusal answer) {
  CHECK(answer.kind == phonelist_TransferOrRefusal_ok);
  return answer.ok;
}

static phonelist_Transfer accepted(const phonelist_Plan *against, const char *request) {
  return transfer_of(phonelist_read_request(against, &terms, bytes(request)));
}

static void test_nothing_points_into_the_arguments(void) {
  char pattern[] = "20 xxx xxxx", request[] = "555 0100-99, 555 0142 x007";
  phonelist_Series series = {.pattern = TEXT(pattern), .service = phonelist_Service_geographic};
  phonelist_Plan own = new_plan(&series, 1);
  memset(pattern, '?', strlen(pattern));
  phonelist_Transfer transfer = accepted(&own, request);
  memset(request, '?', strlen(request));

  CHECK(transfer.entries.size == 2 && is_text(transfer.entries.data[1].extension, "007"));
  CHECK(transfer.overlaps.size == 1 && transfer.overlaps.data[0].range.first == 999205550142);
  CHECK(transfer.blocks.size == 1);
  CHECK(transfer.blocks.data[0].prefix == 9992055501 && transfer.blocks.data[0].free_digits == 2);

  phonelist_Text block = phonelist_Plan_format_block(&own, &transfer.blocks.data[0]);
  CHECK(is_text(block, "+999 20 555 01xx"));
  phonelist_drop_Text(&block);
  phonelist_drop_Transfer(&transfer);
  phonelist_drop_Plan(&own);
}

static void test_a_refusal_points_at_its_item(void) {
  const char *request = "555 0100\n  555 0195-05 ";
  phonelist_TransferOrRefusal answer = phonelist_read_request(&plan, &terms, bytes(request));
  CHECK(answer.kind == phonelist_TransferOrRefusal_failed);
  CHECK(answer.failed.kind == phonelist_Refusal_bad_entries && answer.failed.bad_entries.size == 1);

  phonelist_Problem problem = answer.failed.bad_entries.data[0];
  CHECK(problem.reason.kind == phonelist_Reason_ends_below_start);
  CHECK(problem.place.size == 11 && memcmp(request + problem.place.offset, "555 0195-05", 11) == 0);
  phonelist_drop_Refusal(&answer.failed);
}

// A daemon may have stored these values, or have been compiled with them.
static void test_the_reasons_keep_their_values(void) {
  CHECK(phonelist_Reason_unreadable == 0);
  CHECK(phonelist_Reason_extension_on_range == 1);
  CHECK(phonelist_Reason_other_country == 2);
  CHECK(phonelist_Reason_needs_area_code == 3);
  CHECK(phonelist_Reason_not_in_plan == 4);
  CHECK(phonelist_Reason_wrong_length == 5);
  CHECK(phonelist_Reason_ends_below_start == 6);
  CHECK(phonelist_Reason_service_not_allowed == 7);
  CHECK(phonelist_Reason_leaves_service == 8);
  CHECK(phonelist_Reason_misgrouped_end == 9);
  CHECK(phonelist_Reason_not_held == 10);
  CHECK(phonelist_Reason_ending_below_previous == 11);

  CHECK(phonelist_Refusal_bad_area_code == 0);
  CHECK(phonelist_Refusal_no_entries == 1);
  CHECK(phonelist_Refusal_bad_entries == 2);
  CHECK(phonelist_Refusal_bad_holding == 3);
}

typedef struct {
  phonelist_TryStatus status;
  // The lowest range that was transferred, or zeros if the call was stopped.
  phonelist_Range range;
} Served;

// Serves a good request as README.md tells a daemon to.
static Served serve(const phonelist_Terms *given, const char *request, size_t limit) {
  phonelist_Heap heap = {.limit = limit};
  phonelist_TransferOrRefusal answer;
  Served served = {.status = phonelist_try_read_request(&heap, &plan, given, bytes(request), &answer)};
  if (served.status == phonelist_RETURNED) {
    CHECK(answer.kind == phonelist_TransferOrRefusal_ok);
    served.range = answer.ok.ranges.data[0];
  }

  phonelist_free_heap(&heap);
  return served;
}

enum { NO_LIMIT = 0, AMPLE_LIMIT = 1 << 20 };

// The plan still works, both on a fresh heap and in a plain call.
static bool accepts_the_next_request(void) {
  Served served = serve(&terms, "555 0100", AMPLE_LIMIT);
  phonelist_Transfer transfer = accepted(&plan, "555 0100");
  phonelist_drop_Transfer(&transfer);
  return served.range.first == 999205550100 && served.range.last == 999205550100;
}

static void test_a_daemon_carries_on_after_a_stopped_call(void) {
  phonelist_Service unknown = UINT8_MAX;
  const phonelist_Terms bad_terms[] = {
      {.area_code = TEXT("\xff"), .services = terms.services},
      {.area_code = terms.area_code, .services = {.data = &unknown, .size = 1}},
  };
  CHECK(accepts_the_next_request());
  for (size_t i = 0; i < COUNT(bad_terms); i++) {
    CHECK(serve(&bad_terms[i], "555 0100", NO_LIMIT).status == phonelist_PANICKED);
    CHECK(serve(&bad_terms[i], "555 0100", AMPLE_LIMIT).status == phonelist_PANICKED);
    CHECK(accepts_the_next_request());
  }

  CHECK(serve(&terms, "555 0001-9998", 64).status == phonelist_OUT_OF_MEMORY);
  CHECK(accepts_the_next_request());
}

static void test_a_daemon_carries_on_wherever_memory_runs_out(void) {
  const char *request = "555 0001-9998/9, 555 0120 x7\n071 000 0001 to 079 999 9998";
  size_t limit = 8;
  Served served;
  while ((served = serve(&terms, request, limit)).status != phonelist_RETURNED) {
    CHECK(served.status == phonelist_OUT_OF_MEMORY && limit < AMPLE_LIMIT);
    CHECK(accepts_the_next_request());
    limit += 8;
  }

  CHECK(limit > 8 && served.range.first == 999205550001 && served.range.last == 999205559999);
}

// Damages a good request at random. No call may stop, or leave anything on its heap.
static void *read_damaged_requests(void *seed_at) {
  static const char marks[] = "00123456789 +-/.(),;\n\r\fxeto#\t\xe2\x80\x93\xff";
  unsigned *seed = seed_at;
  phonelist_Heap heap = {0};
  int accepted_count = 0;
  for (int round = 0; round < 50000; round++) {
    char request[] = "555 0100-49, +999 (0)71 000 0009 to 071 000 0019\n0345 1234 ext. 5";
    for (int left = rand_r(seed) % 4; left >= 0; left--) {
      request[rand_r(seed) % (sizeof request - 1)] = marks[rand_r(seed) % (sizeof marks - 1)];
    }

    phonelist_TransferOrRefusal answer;
    CHECK(phonelist_try_read_request(&heap, &plan, &terms, bytes(request), &answer) == phonelist_RETURNED);
    if (answer.kind == phonelist_TransferOrRefusal_ok) {
      accepted_count++;
      CHECK(phonelist_try_drop_Transfer(&heap, &answer.ok) == phonelist_RETURNED);
    } else {
      CHECK(phonelist_try_drop_Refusal(&heap, &answer.failed) == phonelist_RETURNED);
    }
    CHECK(heap.blocks_in_use == 0);
  }

  CHECK(accepted_count > 0);
  phonelist_free_heap(&heap);
  return NULL;
}

static void test_threads_share_a_plan(void) {
  pthread_t threads[4];
  unsigned seeds[] = {1, 2, 3, 4};
  for (size_t i = 0; i < COUNT(threads); i++) {
    CHECK(pthread_create(&threads[i], NULL, read_damaged_requests, &seeds[i]) == 0);
  }
  for (size_t i = 0; i < COUNT(threads); i++) CHECK(pthread_join(threads[i], NULL) == 0);
}

enum { MANY = 100000, MILLION = 1000000, LINE_SIZE = 32 };

static const int64_t area_20 = 999200000000;

// Takes 0 to `count` - 1 to the same numbers, far out of order. 7919 is a prime other than 2 and 5,
// so it shares no factor with a count that's a power of ten, and no number comes twice.
static int64_t shuffled(int64_t i, int64_t count) { return i * 7919 % count; }

// A request of up to a million lines. The caller frees its text.
typedef struct {
  char *text;
  int64_t size;
} Request;

static Request new_request(void) {
  Request request = {.text = calloc(MILLION, LINE_SIZE)};
  CHECK(request.text);
  return request;
}

__attribute__((format(printf, 2, 3))) static void add(Request *request, const char *format, ...) {
  va_list values;
  va_start(values, format);
  request->size += vsprintf(request->text + request->size, format, values);
  va_end(values);
}

// Cuts area 20 into MANY series, which take the first `service_count` portable services in turn.
static phonelist_Plan new_large_plan(int service_count) {
  static char patterns[MANY][LINE_SIZE];
  static phonelist_Series series[MANY];
  for (int i = 0; i < MANY; i++) {
    size_t size = sprintf(patterns[i], "20 %05dxx", i);
    series[i] = (phonelist_Series){{.data = patterns[i], .size = size}, portable_services[i % service_count]};
  }

  return new_plan(series, MANY);
}

// Work that grew with the square of the input would take far longer than this allows.
static phonelist_TransferOrRefusal read_in_time(const phonelist_Plan *against, phonelist_Terms given,
                                                Request request) {
  clock_t start = clock();
  phonelist_TransferOrRefusal answer = phonelist_read_request(against, &given, bytes(request.text));
  CHECK(clock() - start < 5 * CLOCKS_PER_SEC);
  return answer;
}

static void test_a_million_shuffled_ranges_become_one_block(void) {
  Request request = new_request();
  for (int i = 0; i < MILLION; i++) add(&request, "020 %06" PRId64 "0-9\n", shuffled(i, MILLION));

  phonelist_Transfer transfer = accepted(&plan, request.text);
  CHECK(transfer.entries.size == MILLION && transfer.overlaps.size == 0 && transfer.blocks.size == 1);
  CHECK(transfer.blocks.data[0].prefix == 99920 && transfer.blocks.data[0].free_digits == 7);
  phonelist_drop_Transfer(&transfer);
  free(request.text);
}

// One list can reach only 10,000 numbers, so this one names each of them a hundred times.
static void test_a_million_endings_in_one_list(void) {
  Request request = new_request();
  add(&request, "020 000 0000");
  for (int i = 0; i < MILLION; i++) add(&request, "/%d", i / 100);

  phonelist_Transfer transfer = transfer_of(read_in_time(&plan, terms, request));
  CHECK(transfer.entries.size == MILLION + 1 && transfer.blocks.size == 1);
  for (int64_t i = 0; i < MILLION; i++) {
    phonelist_Entry entry = transfer.entries.data[i + 1];
    CHECK(entry.range.first == area_20 + i / 100 && entry.range.last == entry.range.first);
    CHECK(entry.place.offset == 0 && entry.place.size == request.size);
  }
  phonelist_drop_Transfer(&transfer);
  free(request.text);
}

static void test_a_million_separate_numbers_in_long_lists(void) {
  Request request = new_request();
  for (int first = 0; first < 2 * MILLION; first += 10000) {
    add(&request, "\n020 %07d", first);
    for (int ending = 2; ending < 10000; ending += 2) add(&request, "/%d", ending);
  }

  phonelist_Transfer transfer = transfer_of(read_in_time(&plan, terms, request));
  CHECK(transfer.entries.size == MILLION && transfer.blocks.size == MILLION);
  for (int64_t i = 0; i < MILLION; i++) {
    phonelist_Range range = transfer.entries.data[i].range;
    CHECK(range.first == area_20 + 2 * i && range.last == range.first);
  }
  phonelist_drop_Transfer(&transfer);
  free(request.text);
}

// Every entry overlaps all the others, and crosses all of the plan's series.
static void test_a_million_wide_ranges_in_a_large_plan(void) {
  phonelist_Plan large = new_large_plan(1);
  Request request = new_request();
  for (int i = 0; i < MILLION; i++) add(&request, "020 0000001-9999998\n");

  phonelist_Transfer transfer = accepted(&large, request.text);
  CHECK(transfer.ranges.size == 1 && transfer.overlaps.size == MILLION - 1);
  CHECK(transfer.blocks.size == 2 * 6 * 9 + 8);  // Nine of each size at each end, and eight millions.
  phonelist_drop_Transfer(&transfer);
  phonelist_drop_Plan(&large);
  free(request.text);
}

static phonelist_Terms with_holdings(phonelist_Holding holdings[MANY]) {
  phonelist_Terms given = terms;
  given.holdings.is_some = true;
  given.holdings.value = (phonelist_HoldingList){.data = holdings, .size = MANY};
  return given;
}

static void test_each_entry_spans_all_the_holdings(void) {
  static phonelist_Holding holdings[MANY];
  Request request = new_request();
  for (int i = 0; i < MANY; i++) {
    int64_t first = area_20 + shuffled(i, MANY) * 100;
    holdings[i] = (phonelist_Holding){.first = first, .last = first + 98};
    add(&request, "020 0000000-9999999\n");
  }

  phonelist_TransferOrRefusal answer = read_in_time(&plan, with_holdings(holdings), request);
  CHECK(answer.kind == phonelist_TransferOrRefusal_failed);
  CHECK(answer.failed.kind == phonelist_Refusal_bad_entries && answer.failed.bad_entries.size == MANY);
  for (size_t i = 0; i < MANY; i++) {
    phonelist_Reason reason = answer.failed.bad_entries.data[i].reason;
    CHECK(reason.kind == phonelist_Reason_not_held);
    CHECK(reason.not_held.lowest == area_20 + 99 && reason.not_held.count == MANY);
  }
  phonelist_drop_Refusal(&answer.failed);
  free(request.text);
}

// Each holding also crosses all of the plan's series, whose services alternate.
static void test_each_holding_spans_all_the_entries(void) {
  static phonelist_Holding holdings[MANY];
  phonelist_Plan large = new_large_plan(2);
  Request request = new_request();
  for (int i = 0; i < MANY; i++) {
    holdings[i] = (phonelist_Holding){.first = area_20, .last = area_20 + 9999999};
    add(&request, "020 %05" PRId64 "00-89\n", shuffled(i, MANY));
  }

  phonelist_Transfer transfer = transfer_of(read_in_time(&large, with_holdings(holdings), request));
  CHECK(transfer.remainder.is_some);
  phonelist_Remainder left = transfer.remainder.value;
  CHECK(left.ranges.size == MANY && left.blocks.size == MANY && left.transferred_counts.size == MANY);
  for (int i = 0; i < MANY; i++) {
    CHECK(left.blocks.data[i].prefix == area_20 / 10 + i * 10 + 9 && left.blocks.data[i].free_digits == 1);
    CHECK(left.transferred_counts.data[i] == 90 * MANY);
  }
  phonelist_drop_Transfer(&transfer);
  phonelist_drop_Plan(&large);
  free(request.text);
}

int main(void) {
  plan = new_plan(sample_series, COUNT(sample_series));
  test_nothing_points_into_the_arguments();
  test_a_refusal_points_at_its_item();
  test_the_reasons_keep_their_values();
  test_a_daemon_carries_on_wherever_memory_runs_out();
  test_a_daemon_carries_on_after_a_stopped_call();
  test_threads_share_a_plan();
  test_a_million_shuffled_ranges_become_one_block();
  test_a_million_endings_in_one_list();
  test_a_million_separate_numbers_in_long_lists();
  test_a_million_wide_ranges_in_a_large_plan();
  test_each_entry_spans_all_the_holdings();
  test_each_holding_spans_all_the_entries();
  phonelist_drop_Plan(&plan);
}
