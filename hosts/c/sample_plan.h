// The made-up numbering plan that the caller and its tests use.
#ifndef SAMPLE_PLAN_H
#define SAMPLE_PLAN_H

#include "phonelist.h"

#define COUNT(array) (sizeof(array) / sizeof(array)[0])

// A capacity of 0 tells the library that the text is ours.
#define TEXT(literal) {.data = literal, .size = sizeof literal - 1, .capacity = 0}

static const phonelist_Dialing sample_dialing = {
    .country_code = TEXT("999"),
    .trunk_prefix = TEXT("0"),
    .international_prefix = TEXT("00"),
};

static const phonelist_Series sample_series[] = {
    {.pattern = TEXT("20 xxx xxxx"), .service = phonelist_Service_geographic},
    {.pattern = TEXT("21 xxx xxxx"), .service = phonelist_Service_geographic},
    {.pattern = TEXT("345 xxxx"), .service = phonelist_Service_geographic},
    {.pattern = TEXT("7x xxx xxxx"), .service = phonelist_Service_mobile},
    {.pattern = TEXT("800 xxx xxx"), .service = phonelist_Service_toll_free},
    {.pattern = TEXT("900 xxx xxx"), .service = phonelist_Service_premium_rate},
};

static phonelist_Service portable_services[] = {
    phonelist_Service_geographic,
    phonelist_Service_mobile,
    phonelist_Service_toll_free,
};

#endif
