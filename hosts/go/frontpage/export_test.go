package frontpage

// RunOutOfMemory stops the next call that needs more memory than f already has.
func (f *FrontPage) RunOutOfMemory() {
	f.mutex.Lock()
	defer f.mutex.Unlock()
	f.state.heap.limit = f.state.heap.size
}
