#!/usr/bin/env node
// Two windows that have the survey of 200 works keep each other's changes.
import { close } from "../test/support/chromium.mjs";
import { larger } from "../test/support/surveys.mjs";
import { keeps_all_at_any_pace } from "../test/support/two_windows.mjs";

const is_kept = await keeps_all_at_any_pace(larger);
await close();
process.exit(is_kept ? 0 : 1);
