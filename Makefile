# Builds the C++ programs in hosts/cpp/, once the library has been built into $(DIST)/c.
DIST = dist
CFLAGS = -O2
CXXFLAGS = -std=c++20 -O2 -Wall -Wextra

$(DIST)/%: hosts/cpp/%.cpp $(wildcard hosts/cpp/*.hpp) $(DIST)/weave_rt.o $(DIST)/c/libweave.a
	$(CXX) $(CXXFLAGS) -I$(DIST)/c $< $(DIST)/weave_rt.o $(DIST)/c/libweave.a -pthread -o $@

$(DIST)/weave_rt.o: $(DIST)/c/weave_rt.c $(DIST)/c/weave.h
	$(CC) $(CFLAGS) -c $< -o $@
