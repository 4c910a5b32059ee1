# Builds the C++ programs in hosts/cpp/, once the library has been built into dist/c.
CFLAGS = -O2
CXXFLAGS = -std=c++20 -O2 -Wall -Wextra

dist/%: hosts/cpp/%.cpp $(wildcard hosts/cpp/*.hpp) dist/weave_rt.o dist/c/libweave.a
	$(CXX) $(CXXFLAGS) -Idist/c $< dist/weave_rt.o dist/c/libweave.a -pthread -o $@

dist/weave_rt.o: dist/c/weave_rt.c dist/c/weave.h
	$(CC) $(CFLAGS) -c $< -o $@
