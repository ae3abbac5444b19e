// SPDX-License-Identifier: MIT
// Copyright the Toolbox authors

